# mismatch

Works out which ordinary mishap turned a file into one that fails its checksum, says whether the content changed, and undoes the damage when it can.

Build it with `stet build -o mismatch`. Then give it the file, and the length and checksum that the file should have:

    $ printf 'RÃ©sumÃ©\r\nCafÃ© manager since 2018\r\n\0\0\0' > resume.txt
    $ ./mismatch resume.txt --length 34 --checksum a3d26935 --out restored.txt
    Expected: 34 bytes, CRC-32 a3d26935
    Found:    45 bytes, CRC-32 7f1071bb

    Explained: one restoration has the expected length and checksum.

    Restoration 1, after 4 mishaps:
      - A bit flipped at offset 32 of the original: 0x39 '9' became 0x38 '8'.
          Line 2 was: Café manager since 2019
          Line 2 now: Café manager since 2018
      - Line endings were converted from LF to CRLF.
      - The text was read as Windows-1252 and encoded again as UTF-8.
      - The end was padded with 3 bytes of 0x00.
      The content changed: check the place where the bit flipped.
      The content changed: characters outside ASCII, such as accented letters, were re-encoded.

    Wrote restoration 1 to restored.txt.

| Option | Meaning |
|-|-|
| `-l`, `--length BYTES` | The expected length |
| `-c`, `--checksum SUM` | The expected checksum, in hex or padded base64. For `cksum` it's decimal, unless it starts with `0x` |
| `-a`, `--algorithm NAME` | `crc32` (zip and gzip, the default), `crc32c`, `crc64xz`, `crc64nvme` or `cksum` (POSIX) |
| `-m`, `--max-mishaps N` | The longest chain to try, 4 by default |
| `-o`, `--out NEW` | Write the restored file. The name must be free, unless you add `--force` |
| `-p`, `--pick N` | Which restoration to write. An ambiguous or uncertain result needs this |
| `-f`, `--force` | Let `--out` replace a regular file, such as an earlier try, but never FILE itself |

It exits with 0 if the file is intact, is explained by one restoration, or the one that you picked was written. It exits with 1 if nothing fits, 2 for an error and 3 if the result is ambiguous or uncertain.

A quote shows what the flip alone did, without the other mishaps. It has up to 80 bytes on each side of the flipped byte, in whole characters, with "…" at an end where the line goes on. A tab is shown as a space, and what can't be printed as U+FFFD. There's no quote if that stretch of the original isn't UTF-8, or has a control byte other than a tab, a form feed or the line ending that was hit.

## Replacing an earlier try
With `--force`, the restoration takes the old file's place in one step, so that file holds all of its old bytes or all of the new, even if the run is stopped or the disk is full. That needs room for both, and the right to write in the folder. Other hard links to the old file keep the old bytes. The report's last line ends with ", replacing the file that was there." If the name is free, `--force` makes no difference.

The file keeps its mode, even a read-only one, but not the set-ID or sticky bits. It keeps its group too, and its owner if you may give files away. A private FILE is the exception: its restoration is a file of your own, and has mode 0600 if the old mode let the group or others read.

A folder, a symbolic link or anything else that isn't a regular file is refused, with "it already exists". FILE itself is refused too, under any name or hard link. That means both the file that was read, and whichever file its name leads to just before the restoration is written, in case another program has saved it since.

## If FILE is a pipe
A file with exactly the bytes that were piped in counts as FILE. So `--force` doesn't replace it, and if it's a hidden file that a stopped run left, an `--out` that would clear it away is refused. The source of a here-string, or of a pipe that changes the bytes, such as `gunzip -c`, may not be recognized, and could then be replaced or removed.

## Who can read the restored file
This is for a new name, and "Replacing an earlier try" says what `--force` keeps. If FILE is a regular file whose mode lets both its group and all others read it, the restored file gets the mode of any new file. In every other case, such as 0600, 0640 or a pipe, it has mode 0600 whatever the umask, from its first byte. So does the hidden file that a stopped run can leave. If FILE is a symbolic link, the file that it leads to decides. If the mode can't be found out, that's an error, and nothing is written.

Only FILE's own mode counts, and not its folder's or an access list. So a 0644 file in a private folder gets a restoration that others can read, if you write it where they can reach it. Nothing else is taken from FILE: not its owner, group or times, and never the right to execute. A disk that ignores modes, such as FAT, can't keep a file private.

## What it tries
A chain can have each of these once:
- Every line ending converted from one of LF, CRLF and CR to another, or from LF to CR CR LF.
- Text read as Windows-1252 or Latin-1 and encoded again as UTF-8. This one can happen twice.
- A UTF-8 byte-order mark added or removed.
- A final LF, CRLF or CR added or removed.
- Padding at the end, with any one byte.
- One flipped bit.

It can then end with one or two wrappers, of either kind. Each counts as a mishap:
- Base64, alone or as a data URL. It uses `+/` or `-_` but not both, its `=` padding is complete or absent, and its unused bits are zero. CRs and LFs may come anywhere in the encoded text.
- An upload form (multipart/form-data) with CRLF line endings, and nothing before its first boundary or after its last. Headers aren't interpreted, so every part is tried.

A wrapper is only taken off if it's whole and well formed. Damage to a wrapper itself isn't searched for, such as a bit that flipped in the base64, or a form whose line endings were converted.

It can't undo a mishap that destroyed information, such as a file that was cut off, or mixed line endings that were made uniform. It can also miss a chain in an unusual order, and NOTES.md gives the orders that it covers.

A checksum is evidence and not proof. In a 1 MB file, each chain with a flipped bit fits CRC-32 by coincidence about once in 500 tries, so results for large files are often ambiguous. The report warns when that's a risk.

If the only restoration has a flipped bit, and that caution says "most files", or 1 file in 100 or worse, the result is "Uncertain". It exits with 3, and `--out` writes nothing, even with `--force`, until you add `--pick 1`. With CRC-32, that can start at a few hundred KB. A rarer coincidence is still called explained, and exits with 0, so an edited file can still get a wrong restoration.

## How it works
The file is read into memory once. A histogram of its bytes gives the length of every candidate, and only those of the right length, or within a flipped bit's effect of it, are streamed through a 32 KB buffer. A flipped bit is worked out from the checksum's algebra, and not by trying each one. Decoded base64 is held once, a form's parts are read in place, and only `--out` copies a restoration. On four cores, 200 MB of text takes 1 to 5 seconds, and 2 GB of binary data takes about 4. A file that's nothing but line endings or one accented letter fits many more chains by length, and 200 MB of it can take a minute. Unwrapping 200 MB adds about half a second. Each part of a form is a search of its own, so 10,000 small parts take up to 2 seconds, and a million take 15 to 90.

## What's proved and what's tested
The proofs are about runs that finish, and don't rule out a panic. They judge the search by a plain definition of undoing each mishap, in src/restoration.stet. That this definition really undoes the mishaps is only tested.

Proved about the search:
- With `crc32`, `crc32c` or `crc64xz`, it misses no chain of converted line endings, misreadings, a byte-order mark and one final newline, added or removed. The chain must be in the order that NOTES.md gives, and within `--max-mishaps`. This also holds inside each wrapper that's taken off.
- Every fit that it finds is offered, and no two restorations have the same bytes. Where it finds several explanations for the same bytes, you get the simplest.
- Restorations with fewer mishaps come first. Ties go to the one without a flipped bit, then to a bit in the original, then to fewer wrappers, and then to the lower part number.
- A wrapper is only taken off if it's well formed, and putting it back can give exactly your file.
- Looking inside a wrapper never costs you a restoration that would be found without looking.

Finding padding, flipped bits and wrappers is only tested, and so is finding anything with `crc64nvme` or `cksum`. So "Unexplained" isn't a proof that nothing fits, and "Explained" isn't a proof that nothing else does.

Proved about the report and the exit code, for a file that isn't intact:
- Unless there's an error, the report lists every restoration that was found, in order and numbered, with all of its mishaps. If there are several, it says "Ambiguous". If there's one, with a flipped bit, and the estimated odds of a coincidence are 1 in 100 or worse, it says "Uncertain". Counting the bits that were tried, for that estimate, is only tested.
- It exits with 1 just when none was found, and with 3 just when the result is ambiguous or uncertain and you gave no `--pick`. It exits with 0 only if one was found and any `--out` has been written. An error in reading or writing gives none of these codes.
- If it's ambiguous or uncertain, nothing is written without `--pick`, and what's written is the one that you picked.

Proved about your files:
- The program only reads files, looks up their details, and asks to create or to replace one.
- It only asks to replace a file with `--force`, and only the one that `--out` names. After the search, it has first seen that this is a regular file, and neither the one that it opened as FILE nor the one that FILE's name leads to.
- Unless FILE is a regular file that its group and all others can read, it asks for a restoration that only you can read. Otherwise it asks for an ordinary new file, or for the permissions of the one that's replaced. If FILE's mode can't be found out, no file is written.

These say what the program asks for. What then happens on the disk is only tested, including the modes, and that creating a file never replaces one. So it isn't proved that your original always survives. Recognizing one that was piped in, or that's a stopped run's hidden file, is only tested, including which hidden names a save clears, and so is refusing FILE's own name while another program keeps saving it. If `--out` is some other name, and FILE is moved or linked there while the restoration is already being written, that isn't noticed.

Checked on every run, with a proof that the check can't be skipped:
- Each restoration that's offered, and the bytes that are written, have the expected length and checksum. The check itself is proved right, except that working out `crc64nvme` and `cksum` is only tested.

Only tested:
- That the search finds the original when there's padding or a flipped bit, or the checksum is `crc64nvme` or `cksum`. The tests damage generated files with a plain model of the mishaps, and compare the search with an exhaustive one on small files.
- That each explanation turns its restoration back into the damaged file, and that undoing a real mishap gives the real original. The proofs wouldn't catch a slip in reading one converted character or line ending, or in the tables of marks and newlines, since the plain definition shares those with the code.
- That every well-formed wrapper is taken off, up to two deep. The tests compare that with slow readers of their own, and wrap large files with Python's base64.
- That a checksum is read correctly from the command line, and agrees with published values, zlib and `cksum`.
- That a private restoration under a new name has mode 0600 under any umask and wherever the run is stopped, that any other has the mode of a new file, and that links to FILE are followed.
- That `--force` does replace a regular file, with the mode that's described above, and leaves it all old or all new after a kill, a power cut or a full disk. Other tests race two runs, and put a link or a readable file under the name at each step of a run.
- The report's wording, including the quoted lines and whether the content changed. The tests compare quotes with a slow model that reads the whole line.
- The exit code for a bad command line, and that a new file is whole or absent after a crash.
