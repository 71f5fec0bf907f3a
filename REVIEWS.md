# Reviews

## 2027-01-09, of 5891953
### What I tried
- About 200,000 random files, damaged by a separate Python model in the orders that NOTES.md promises, with all five checksums and up to two wrappers. The original was always offered, and replaying each printed explanation gave the damaged file.
- Files of up to 360 MB: text, Japanese misread twice, long padding, base64 in base64, 20,000 identical parts and a million near-boundaries. The slowest took 15 s.
- `--out` and `--force` with links, `..` through a link, trailing slashes, long and non-UTF-8 names, an access list, pipes, a full or closed standard output, and a FILE that's replaced during the run.

### Bugs
The first two lose a file, but need unusual circumstances.

1. **`--force` overwrites FILE if another program saves it during the search.**
   - Input: log.txt is 6,000,000 lines of `one line of an ordinary log file`, with CRLF endings. Run `mismatch log.txt -l 198000000 -c 7a5fdfb5 -o log.txt -f -p 1`, which takes 4 s. Half a second in, `mv` another file onto log.txt, as an editor or a sync client does. I tried an identical copy, and one with a new line at the end.
   - Right answer: a refusal with exit 2, as there is without the `mv`. `--out` is FILE's own name, README.md says that `--force` never replaces FILE itself, and rule 2 says the same.
   - What it did: "Wrote restoration 1 to log.txt, replacing the file that was there", and exit 0. No copy of the original was left, and the new line was lost.
2. **An original that's a stopped run's hidden file is deleted if it's piped in.**
   - Input: `.n1.08b37b07b558d4c0.saving~`, the name that a stopped `--out n1` leaves, holds `secret\r\n`. Run `cat .n1.08b37b07b558d4c0.saving~ | mismatch /dev/stdin -l 7 -c e2ebb28c -o n1`, with no `--force`.
   - Right answer: the file stays, by rule 2. NOTES.md says that `--out` is refused if the original is such a file, and it is refused when that file is given by name.
   - What it did: it wrote n1 and deleted the original, without a word.
3. **A quoted line of Windows-1252 or Latin-1 text loses characters at its ends.**
   - Input: `printf '\243700 a month at the caf\351\n' > t; mismatch t -l 25 -c f57fcc93`. The original is "£500 a month at the café".
   - Right answer: the whole line, a mark for each byte that can't be shown, or no quote. The owner reads it to decide whether anything important changed.
   - What it did: "Line 1 was: 500 a month at the caf". Likewise "–500" (`\226700\n`, `-l 5 -c 44691743`) is quoted as "500". The restoration itself is right.

### Known gaps that could hurt, for the owner to decide
- **A large file that was edited is often "Explained", with exit 0, and a wrong file is written.** I put 8 bytes of a 99 MB log in capitals, in 20 different places. With CRC-32, 10 were "Explained", 10 were ambiguous, and none was unexplained. Each file that was written differed from the real original. The report has its caution, but a script sees only success. Should such a result need `--pick`?
- **A 0644 file in a 0700 folder** gets a 0644 restoration outside that folder, which anyone can read.
- **A private FILE's restoration keeps the old file's write bits.** Replacing a 0622 file left it 0622, so others can change it.
- **A pipe that changes the bytes hides its source.** `gunzip -c cv.gz | mismatch /dev/stdin … -o cv.gz -f` replaces cv.gz.
- **A bit that flips between two other mishaps can be missed,** and the report then suggests an edit. For example, `é, a\nb\n` was converted to CRLF, its first CR became 0x8d, and it was then read as Latin-1.
