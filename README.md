# mismatch

A file comes back from an upload, an e-mail or a sync with the wrong checksum, and you want to know whether anything important changed. `mismatch` works out which ordinary mishaps damaged it, such as converted line endings, garbled accents, padding or one flipped bit. It tells you whether the content changed, and it can write a restored copy. It never changes the file that you give it.

## Running it
Build it with `stet build -o mismatch`.

It needs the length and checksum that the file should have, so they have to come from before the damage. Whoever has a good copy can run `cksum` on it, which prints the checksum and then the length. A zip archive records both too, as `unzip -v` shows, and many storage services list a file's size and CRC.

This example makes a good copy and takes its checksum. Then it makes a damaged copy, and restores that from the two numbers alone.

    $ printf 'Résumé\nCafé manager since 2019\n' > good.txt
    $ cksum good.txt
    1272873180 34 good.txt
    $ printf 'RÃ©sumÃ©\r\nCafÃ© manager since 2018\r\n\0\0\0' > resume.txt
    $ ./mismatch resume.txt --algorithm cksum --checksum 1272873180 --length 34 --out restored.txt
    Expected: 34 bytes, cksum 1272873180
    Found:    45 bytes, cksum 1896181527

    Explained: one restoration has the expected length and checksum.

    Restoration 1, after 4 mishaps:
      - A bit flipped at offset 32 of the original: 0x39 '9' became 0x38 '8'.
          Line 2 was: Café manager since 2019
          Line 2 now: Café manager since 2018
      - Line endings were converted from LF to CRLF.
      - The text was read as Windows-1252 and encoded again as UTF-8.
      - The end was padded with 3 bytes of 0x00.
      The content changed: check the place where the bit flipped.
      The content changed: characters outside ASCII, such as accented letters, were re-encoded.

    Wrote restoration 1 to restored.txt.

On this page, FILE is the damaged file that you name, and the original is what it was before the damage. A restoration is a guess at the original that has the right length and checksum. Without `--out`, you only get the report.

| Option | Meaning |
|-|-|
| `-l`, `--length BYTES` | The expected length |
| `-c`, `--checksum SUM` | The expected checksum, in hex or padded base64. For `cksum` it's decimal, unless it starts with `0x` |
| `-a`, `--algorithm NAME` | `crc32` (zip and gzip, the default), `crc32c`, `crc64xz`, `crc64nvme` or `cksum` (POSIX) |
| `-m`, `--max-mishaps N` | The longest chain of mishaps to try, 4 by default |
| `-o`, `--out NEW` | Write the restored file. The name must be free, unless you add `--force` |
| `-p`, `--pick N` | Which restoration to write. An ambiguous or uncertain result needs this |
| `-f`, `--force` | Let `--out` replace a regular file, such as an earlier try, but never FILE itself |

## What it can find
It tries short chains of mishaps. A chain can have each of these once:
- Every line ending was converted from one of LF, CRLF and CR to another, or from LF to CR CR LF.
- The text was misread as Windows-1252 or Latin-1 and encoded again as UTF-8, so that "é" became "Ã©". This one can happen twice.
- A UTF-8 byte-order mark was added or removed.
- A final LF, CRLF or CR was added or removed.
- The end was padded with copies of any one byte.
- One bit flipped.

The chain can then end with one or two wrappers, of either kind. Each counts as a mishap:
- The file was encoded as base64, alone or as a data URL. The text uses `+/` or `-_` but not both, its `=` padding is complete or absent, and its unused bits are zero. CRs and LFs may come anywhere in it.
- The file was sent in an upload form (multipart/form-data). The form has CRLF line endings, and nothing before its first boundary or after its last. Headers aren't interpreted, so every part is tried.

There are limits to what it finds:
- It can't undo a mishap that destroyed information, as when a file was cut off, or mixed line endings were made uniform.
- It can miss a chain in an unusual order. NOTES.md gives the orders that it covers.
- It only takes off a wrapper that's whole and well formed. It doesn't search for damage to the wrapper itself, such as a bit that flipped in the base64, or a form whose line endings were converted.
- A data URL with a comma in its media type, such as `video/webm;codecs=vp8,opus`, isn't unwrapped.

## Reading the report
| Result | Meaning | Exit code |
|-|-|-|
| Intact | FILE already has the expected length and checksum. | 0 |
| Explained | One restoration fits. | 0 |
| Ambiguous | Several different restorations fit. They're all listed, simplest first. | 3 |
| Uncertain | One restoration fits, but that may be a coincidence. | 3 |
| Unexplained | Nothing that it tried fits. | 1 |

If the result is ambiguous or uncertain, `--out` writes nothing, even with `--force`, until you choose a restoration with `--pick`. Once that's written, it exits with 0. Any error exits with 2.

A checksum is evidence and not proof. In a 1 MB file, each chain with a flipped bit fits CRC-32 by coincidence about once in 500 tries, so results for large files are often ambiguous. The report has a caution when that's a risk. The result is uncertain if the only restoration has a flipped bit, and the caution says "most files", or 1 file in 100 or worse. With CRC-32, that can start at a few hundred KB. A rarer coincidence is still called explained, so an edited file can get a wrong restoration.

If a bit flipped in the original, the report quotes its line, to show what the flip alone did. The quote has up to 80 bytes on each side of the flipped byte, in whole characters, with "…" at an end where the line goes on. A tab is shown as a space, and what can't be printed as U+FFFD. There's no quote if that stretch of the original isn't UTF-8, or has a control byte other than a tab, a form feed or the line ending that was hit.

## How long it takes
These times are for four cores.
- 200 MB of ordinary text takes 1 to 5 seconds, and 2 GB of binary data takes about 4. Unwrapping 200 MB adds about half a second.
- 200 MB of very short CRLF lines takes about 35 seconds, and about 1 with `-m 1`.
- 200 MB of nothing but line endings, or of one accented letter, can take a minute.
- Each part of a form is a search of its own. So 10,000 small parts take up to 2 seconds, and a million take 15 to 90.

FILE is read into memory once, and so is any base64 that's decoded from it. Only `--out` makes a whole copy of a restoration.

## What's proved and what's only tested
The compiler proves some rules for every input. The others are only tested, on chosen and generated cases. The proofs are about runs that finish, so they don't rule out a crash.

In short, a restoration is always checked before you get it, but it isn't proved that every one is found. So "Unexplained" isn't a proof that nothing fits, and "Explained" isn't a proof that nothing else does. Nor is it proved that FILE survives, since the proofs stop at what the program asks the system to do.

### Restorations
Every restoration is checked against your length and checksum before it's offered, and again before it's written. It's proved that these checks can't be skipped. They're also proved right, except that working out `crc64nvme` and `cksum` is only tested.

These rules are proved:
- With `crc32`, `crc32c` or `crc64xz`, the search misses no chain of converted line endings, misreadings, a byte-order mark and a final newline. The chain must be in the order that NOTES.md gives, and within `--max-mishaps`. This also holds inside each wrapper that's taken off.
- Every restoration that's found is offered once, with the simplest explanation that was found for it. Simpler restorations come first.
- A wrapper is only taken off if it's well formed, and putting it back can give exactly FILE.
- Looking inside a wrapper never costs you a restoration that would be found without looking.

Finding padding, flipped bits and wrappers is only tested, and so is finding anything with `crc64nvme` or `cksum`. It's also only tested that an explanation's mishaps really turn its restoration into FILE, since the proofs rely on a plain definition of undoing them, which shares its tables and its reading of characters with the code. The tests damage generated files, and compare the search with an exhaustive one.

### The report and the exit code
These rules are proved, for a FILE that isn't intact and a run that has no error:
- The report lists every restoration that was found, in order and numbered, with all of its mishaps.
- It says "Ambiguous" if there are several. It says "Uncertain" if the only one has a flipped bit, and the estimated odds of a coincidence are 1 in 100 or worse.
- In those two cases, nothing is written without `--pick`, and what's written is the one that you picked.
- The exit code is 1 just when nothing was found, and 3 just when a `--pick` is needed. It's 0 only if a restoration was found, and any `--out` has been written.

It's also proved that an error in reading or writing gives none of those three codes.

The rest of the report is only tested, including the quotes, whether the content changed, and the count of bits behind the odds. So is reading the command line.

### Your files
These rules are proved:
- The program only reads files, looks up their details, and asks to create or to replace one.
- It only asks to replace a file with `--force`, and only the one that `--out` names. After the search, it has first seen that this is a regular file, and neither the one that it opened as FILE nor the one that FILE's name leads to.
- Unless FILE is a regular file that its group and all others can read, it asks for a restoration that only you can read. Otherwise it asks for an ordinary new file, or for the permissions of the one that's replaced. If FILE's mode can't be found out, it writes no file.

What then happens on the disk is only tested. That includes the modes, that creating a file never replaces one, and that a file is whole after a kill, a power cut or a full disk. Recognizing FILE is only tested if it was piped in, is a stopped run's hidden file, or is being saved over and over by another program.

## The fine points of writing a file
### Who can read the restoration
FILE is public if it's a regular file whose mode lets both its group and all others read it. In every other case, such as 0600, 0640 or a pipe, it's private. If FILE is a symbolic link, the file that it leads to decides. If the mode can't be found out, that's an error, and nothing is written.

Under a new name, a public FILE's restoration gets the mode of any new file. A private FILE's has mode 0600 whatever the umask, from its first byte, and so does the hidden file that a stopped run can leave. Nothing else is taken from FILE: not its owner, group or times, and never the right to execute.

Only FILE's own mode counts, and not its folder's or an access list. So a 0644 file in a private folder gets a restoration that others can read, if you write it where they can reach it. A disk that ignores modes, such as FAT, can't keep a file private.

### Replacing an earlier try
With `--force`, the restoration takes the old file's place in one step, and the report's last line ends with ", replacing the file that was there." The file holds all of its old bytes or all of the new, even if the run is stopped or the disk is full. Other hard links to the old file keep the old bytes. If the name is free, `--force` makes no difference.

Replacing needs room for both files, and the right to write in the folder and to list it. So `--force` is denied in a folder that can be written but not listed, such as a drop box.

If FILE is public, the replaced file keeps its mode, even a read-only one, but not the set-ID or sticky bits. It keeps its owner if you may give files away. It keeps its group if you're in that group, but if you aren't, `--force` can change the group.

If FILE is private, the restoration is a file of your own. It has mode 0600 if the old mode let the group or others read. Otherwise it keeps the old mode, including its write bits, so a 0622 file stays 0622 and others can still change it.

A folder, a symbolic link or anything else that isn't a regular file is refused, with "it already exists". FILE itself is refused too, under any name or hard link. That means both the file that was read, and whichever file its name leads to just before the restoration is written, in case another program has saved it since. But if `--out` is some other name, and FILE is moved or linked there while the restoration is already being written, that isn't noticed.

### If FILE is a pipe
A file with exactly the bytes that were piped in counts as FILE. So `--force` doesn't replace it, and if it's a hidden file that a stopped run left, an `--out` that would clear it away is refused. The source of a here-string, or of a pipe that changes the bytes, such as `gunzip -c`, may not be recognized, and could then be replaced or removed.

## For programmers
src/main.stet is the command, and each module beside it starts with a comment that says what it does. The search counts FILE's bytes once, which gives the length of every candidate. It only streams those of the right length, or within a flipped bit's effect of it, through a 32 KB buffer. A flipped bit is worked out from the checksum's algebra, and not by trying each one.

A module's tests are beside it. The tests of the whole command are in src/command/, with a file for each rule, and the scripts in test/ run the built program. Check a change with `stet prove --thorough` and `stet test --thorough --scripts`.
