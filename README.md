# mismatch

Works out which ordinary mishap turned a file into one that fails its checksum, says whether the content changed, and undoes the damage when it can.

Build it with `stet build -o mismatch`. Then give it the file, and the length and checksum that the file should have:

    $ printf 'RÃ©sumÃ©\r\nCafÃ© manager since 2018\r\n\0\0\0' > resume.txt
    $ ./mismatch resume.txt --length 34 --checksum a3d26935 --out restored.txt
    Expected: 34 bytes, CRC-32 a3d26935
    Found:    45 bytes, CRC-32 7f1071bb

    Explained: one restoration has the expected length and checksum.

    Restoration 1, after 4 mishaps:
      - A bit flipped at offset 32 of the original: 0x39 '9' became 0x38 '8'.
          Line 2 was: Café manager since 2019
          Line 2 now: Café manager since 2018
      - Line endings were converted from LF to CRLF.
      - The text was read as Windows-1252 and encoded again as UTF-8.
      - The end was padded with 3 bytes of 0x00.
      The content changed: check the place where the bit flipped.
      The content changed: characters outside ASCII, such as accented letters, were re-encoded.

    Wrote restoration 1 to restored.txt.

| Option | Meaning |
|-|-|
| `-l`, `--length BYTES` | The expected length |
| `-c`, `--checksum SUM` | The expected checksum, in hex or padded base64. For `cksum` it's decimal, unless it starts with `0x` |
| `-a`, `--algorithm NAME` | `crc32` (zip and gzip, the default), `crc32c`, `crc64xz`, `crc64nvme` or `cksum` (POSIX) |
| `-m`, `--max-mishaps N` | The longest chain to try, 4 by default |
| `-o`, `--out NEW` | Write the restored file. The name must be free, unless you add `--force` |
| `-p`, `--pick N` | Which restoration to write. An ambiguous result needs this |
| `-f`, `--force` | Let `--out` replace a regular file, such as an earlier try, but never FILE itself |

It exits with 0 if the file is intact, has one restoration, or the one that you picked was written. It exits with 1 if nothing fits, 2 for an error and 3 if the result is ambiguous.

## Replacing an earlier try
With `--force`, the restoration takes the old file's place in one step, so that file holds all of its old bytes or all of the new, even if the run is stopped or the disk is full. That needs room for both, and the right to write in the folder. Other hard links to the old file keep the old bytes.

The file keeps its mode, even a read-only one, but not the set-ID or sticky bits. It keeps its group too, and its owner if you may give files away. A private FILE is the exception: its restoration is a file of your own, and has mode 0600 if the old mode let the group or others read.

A folder, a symbolic link or anything else that isn't a regular file is refused. So is FILE itself, under any name or hard link. If FILE is a pipe, a file with exactly the bytes that were piped in counts as FILE.

## Who can read the restored file
This is for a new name, and "Replacing an earlier try" says what `--force` keeps. If FILE is a regular file whose mode lets both its group and all others read it, the restored file gets the mode of any new file. In every other case, such as 0600, 0640 or a pipe, it has mode 0600 whatever the umask, from its first byte. So does the hidden file that a stopped run can leave. If FILE is a symbolic link, the file that it leads to decides. If the mode can't be found out, that's an error, and nothing is written.

Only FILE's own mode counts, and not its folder's or an access list. So a 0644 file in a private folder gets a restoration that others can read, if you write it where they can reach it. Nothing else is taken from FILE: not its owner, group or times, and never the right to execute. A disk that ignores modes, such as FAT, can't keep a file private.

## What it tries
A chain can have each of these once:
- Every line ending converted from one of LF, CRLF and CR to another, or from LF to CR CR LF.
- Text read as Windows-1252 or Latin-1 and encoded again as UTF-8. This one can happen twice.
- A UTF-8 byte-order mark added or removed.
- A final LF, CRLF or CR added or removed.
- Padding at the end, with any one byte.
- One flipped bit.

It can then end with one or two wrappers, of either kind. Each counts as a mishap:
- Base64, alone or as a data URL. It uses `+/` or `-_` but not both, its `=` padding is complete or absent, and its unused bits are zero. CRs and LFs may come anywhere in the encoded text.
- An upload form (multipart/form-data) with CRLF line endings, and nothing before its first boundary or after its last. Headers aren't interpreted, so every part is tried.

A wrapper is only taken off if it's whole and well formed. Damage to a wrapper itself isn't searched for, such as a bit that flipped in the base64, or a form whose line endings were converted.

It can't undo a mishap that destroyed information, such as a file that was cut off, or mixed line endings that were made uniform. It can also miss a chain in an unusual order, and NOTES.md gives the orders that it covers.

A checksum is evidence and not proof. In a 1 MB file, each chain with a flipped bit fits CRC-32 by coincidence about once in 500 tries, so results for large files are often ambiguous. The report warns when that's a risk.

## How it works
The file is read into memory once. A histogram of its bytes gives the length of every candidate, and only those of the right length, or within a flipped bit's effect of it, are streamed through a 32 KB buffer. A flipped bit is worked out from the checksum's algebra, and not by trying each one. Decoded base64 is held once, a form's parts are read in place, and only `--out` copies a restoration. On four cores, 200 MB of text takes 1 to 5 seconds, and 2 GB of binary data takes about 4. A file that's nothing but line endings or one accented letter fits many more chains by length, and 200 MB of it can take a minute. Unwrapping 200 MB adds about half a second. Each part of a form is a search of its own, so 10,000 small parts take up to 2 seconds, and a million take 15 to 90.

## What's proved and what's tested
The proofs judge the search by a plain definition of the bytes that an explanation stands for, in src/restoration.stet, and by the definitions of CRC-32, CRC-32C and CRC-64/XZ. They're about runs that finish, and don't rule out a panic.

Proved:
- The only things that the program does with files are to read them, to look up their details and real names, to create one by either of two calls that refuse an existing name, and to replace one by a third. Those calls also clear away their own unfinished files, so they're only made after a check that the original isn't one. The check itself is only tested.
- Nothing is written until the mode of the file that was read has been found out. The call that makes an ordinary new file is only used if that's a regular file that its group and all others can read, and the call that makes a private new file only if it isn't. The modes that those calls give are only tested.
- The call that replaces a file is only made with `--force`, for the name that `--out` gives, and once that name has been found to be a regular file other than the open FILE. It only inherits the old permissions if FILE is a regular file that its group and all others can read, and otherwise asks for a mode that lets nobody else read. What that call then does is only tested, and so is recognizing an original that was piped in.
- The streams, the vector code and the comparison of two restorations all agree with that plain definition, wherever their blocks end.
- A wrapper is only taken off if putting it back can give exactly the file. Base64 is the encoding of its contents, apart from line breaks and a data URL's prefix. A form is nothing but well-formed parts and the boundaries around them. That every such wrapper is recognized is only tested.
- Every restoration that the search finds without unwrapping is still offered when it looks inside too.
- Restorations with fewer listed mishaps come first, and among those with as many, a flipped bit comes last. Where the flips leave a tie, fewer wrappers come first, and then the lower part number.
- No two restorations that are offered have the same bytes. Every fit that the search comes across is offered, with an explanation that's at least as simple.
- With those three checksums, the search misses no fit that takes only converted line endings, misreadings, a byte-order mark and a final newline, in the order that NOTES.md gives and within `--max-mishaps`. That goes for the file, and for what's inside each wrapper that was taken off. Finding padding and flipped bits is only tested.
- Unless the file is intact or there's an error, the report is printed with every restoration, in order and numbered, and a description of each of its mishaps and wrappers. If there are several, it says "Ambiguous".
- After a search, it exits with 1 just when nothing fits and there's no error, and with 0 only if something does and any `--out` has been written. An error in reading or writing exits with none of 0, 1 and 3.
- It exits with 3 just when there are several restorations, no `--pick` and no error. With several, no file is written without `--pick`, and what's written is the restoration with that number.

Checked on every run, with a proof that the check can't be skipped:
- Each restoration that's offered, and the bytes that are written, have the expected length and checksum.
- The check itself is proved right for the length, and for those three checksums. For `crc64nvme` and `cksum`, it's proved that the checksum is compared, and working it out is only tested.

Only tested:
- That the search finds the original when there's padding or a flipped bit, or the checksum is `crc64nvme` or `cksum`. The tests damage generated files with a plain model of the mishaps, and compare the search with an exhaustive one on small files.
- That each explanation turns its restoration back into the damaged file, and that undoing a real mishap gives the real original. The plain definition shares with the code its tables of marks and newlines, and the function that reads one converted character or line ending.
- That every well-formed wrapper is taken off, up to two deep. The tests compare that with slow readers of their own, and wrap large files with Python's base64.
- That a checksum is read correctly from the command line, and agrees with published values, zlib and `cksum`.
- That a private restoration under a new name has mode 0600 under any umask and wherever the run is stopped, that any other has the mode of a new file, and that links to FILE are followed.
- That `--force` does replace a regular file, with the mode that's described above, and leaves it all old or all new after a kill, a power cut or a full disk. Other tests race two runs, and put a link or a readable file under the name at each step of a run.
- The rest of the report's wording, including whether the content changed, the exit code for a bad command line, and that a written file is whole or absent after a crash.
