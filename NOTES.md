# Notes

## Rules that must always hold
1. Every restoration that I'm offered, and every file that's written for me, has exactly the length and checksum that I gave.
2. FILE is never overwritten, removed or changed, and that includes its mode. It's both the file that was read, and whichever file its name leads to just before the restoration is written.
3. Simpler explanations come first.
4. If two different restorations fit, I'm shown both and told that it's ambiguous. Two explanations of the same bytes aren't an ambiguity. If the result is ambiguous or uncertain, nothing is written until I choose.
5. An explanation is true to my file: doing those mishaps to the restoration gives exactly the file that I have.
6. If a short chain of the known mishaps damaged my file and destroyed no information, my real original is among the restorations. The chains that count are listed below.
7. If FILE's mode keeps its group or other users from reading it, nobody but me can read its restoration, even for a moment. The mode that counts is that of the file that was read, even if another has taken its name, and it's only looked up just before a restoration is written.
8. A wrapper is only taken off if it's whole and well formed: no stray byte is skipped, and none is guessed. Wrapping the contents again, with that wrapper's own alphabet, padding, prefix, line breaks, boundary, headers and other parts, gives exactly the file that I have.
9. Looking inside a wrapper never costs me an answer. Every restoration that fits without unwrapping is still offered, even if my original is itself base64 or a form.
10. Nothing is replaced without `--force`, and with it, only a regular file that `--out` names and that isn't FILE. That file holds either all of its old bytes or all of the restoration, even if the run is stopped or the disk is full.
11. A quote never leaves out part of its line without showing it. That line ends at an LF or a CR, unless the flip hit that ending, and then the quote has the lines on both sides of it.

## Other rules
### The search
- Chains are certain to be found in this order: a flipped bit, a removed final newline, converted line endings, misreadings, an added final newline, a flipped bit, and up to two wrappers. A byte-order mark can come or go anywhere between the flips, and padding anywhere after the removed newline. Another order is found if one of these gives the same file.
- About 1 in 200 random chains of up to four is in none of those orders, and is missed. Half of those have a bit that flipped between two other mishaps. In the rest, a final newline was added before a conversion made it longer, or part of one was removed afterward.
- A byte-order mark or a CRLF that only came about by accident, from padding or an added newline, needn't be searched for. So the bytes EF BB that were padded with BF and then lost that mark are unexplained, and so may be a final CR that gained an LF and was then converted as a CRLF.
- If FILE is intact, nothing is searched for, and `--out` writes nothing.
- The search goes on after the first fit, up to `--max-mishaps`, so a simple explanation can be ambiguous with a longer one.
- Simpler means fewer mishaps. Among chains of one length, those with a flipped bit come last, and a bit in the original comes before one in the damaged file. After that, fewer wrappers come first, and then the earlier part. Of a form in a form, the outer part decides first.
- If Windows-1252 and Latin-1 would garble a text alike, the report names Windows-1252. One extra LF or CR is called a final newline and not padding, unless it was then converted to CR CR LF.

### Wrappers
- A data URL's `data:` and `;base64,` are in lower case, and no line break comes before its comma. Its media type and a form's boundary are printable ASCII, which includes the space.
- In a form, only CRLF ends a header line. The CRLF that ends the headers isn't also the start of a boundary, so content can begin with `--` and the boundary. A closing boundary that isn't at the end of the file is content too.
- An exact boundary line that's followed by something that isn't a part, such as a line with no colon, makes the form damaged, and it isn't unwrapped.

### The report
- Offsets count from 0. Parts, restorations and lines are numbered from 1, without commas. Lines are counted by their LFs, so in a file with CR endings, all are called line 1.
- A flipped bit is placed in the original if it can be without a longer chain, and otherwise in the damaged file, or in the unwrapped file if the chain has wrappers.
- The caution about coincidence appears if a restoration has a flipped bit, and the estimated odds are 1 in 10,000 or worse. They count what was tried inside every wrapper and part.
- The report says that no words changed only for line endings, byte-order marks, final newlines, and padding with spaces or control bytes below them. It never says so if the restoration has a zero byte or starts with a UTF-16 byte-order mark.
- Every flipped bit gets "check the place", even one in an added final newline or byte-order mark, except for one in the padding, which is only listed. The padding "shows as extra characters" if any byte of it is now above 0x20.
- Of a chain with wrappers, the report says what it would of the unwrapped file, or that no byte changed if there's no other mishap. Then it says that the file is wrapped.
- If nothing fits and the whole file is a wrapper, the report's last line says which kind. A data URL is called base64 there.

### Writing
- A run that's stopped as it writes can leave a hidden file beside the output, which the next `--out` to that name removes. So `--out` is refused if FILE is itself such a file. If FILE is a pipe, and such a file has the right length but can't be read, that's an error, and nothing is written.
