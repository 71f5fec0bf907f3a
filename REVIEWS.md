# Reviews

## 2027-01-09, of 5891953
### What I tried
- About 200,000 random files, damaged by a separate Python model in the orders that NOTES.md promises, with all five checksums and up to two wrappers. The original was always offered, and replaying each printed explanation gave the damaged file.
- Files of up to 360 MB: text, Japanese misread twice, long padding, base64 in base64, 20,000 identical parts and a million near-boundaries. The slowest took 15 s.
- `--out` and `--force` with links, `..` through a link, trailing slashes, long and non-UTF-8 names, an access list, pipes, a full or closed standard output, and a FILE that's replaced during the run.

### Bugs
The first two lose a file, but need unusual circumstances.

1. **`--force` overwrites FILE if another program saves it during the search.**
   - Input: log.txt is 6,000,000 lines of `one line of an ordinary log file`, with CRLF endings. Run `mismatch log.txt -l 198000000 -c 7a5fdfb5 -o log.txt -f -p 1`, which takes 4 s. Half a second in, `mv` another file onto log.txt, as an editor or a sync client does. I tried an identical copy, and one with a new line at the end.
   - Right answer: a refusal with exit 2, as there is without the `mv`. `--out` is FILE's own name, README.md says that `--force` never replaces FILE itself, and rule 2 says the same.
   - What it did: "Wrote restoration 1 to log.txt, replacing the file that was there", and exit 0. No copy of the original was left, and the new line was lost.
2. **An original that's a stopped run's hidden file is deleted if it's piped in.**
   - Input: `.n1.08b37b07b558d4c0.saving~`, the name that a stopped `--out n1` leaves, holds `secret\r\n`. Run `cat .n1.08b37b07b558d4c0.saving~ | mismatch /dev/stdin -l 7 -c e2ebb28c -o n1`, with no `--force`.
   - Right answer: the file stays, by rule 2. NOTES.md says that `--out` is refused if the original is such a file, and it is refused when that file is given by name.
   - What it did: it wrote n1 and deleted the original, without a word.
3. **A quoted line of Windows-1252 or Latin-1 text loses characters at its ends.**
   - Input: `printf '\243700 a month at the caf\351\n' > t; mismatch t -l 25 -c f57fcc93`. The original is "£500 a month at the café".
   - Right answer: the whole line, a mark for each byte that can't be shown, or no quote. The owner reads it to decide whether anything important changed.
   - What it did: "Line 1 was: 500 a month at the caf". Likewise "–500" (`\226700\n`, `-l 5 -c 44691743`) is quoted as "500". The restoration itself is right.

### Known gaps that could hurt, for the owner to decide
- **A large file that was edited is often "Explained", with exit 0, and a wrong file is written.** I put 8 bytes of a 99 MB log in capitals, in 20 different places. With CRC-32, 10 were "Explained", 10 were ambiguous, and none was unexplained. Each file that was written differed from the real original. The report has its caution, but a script sees only success. Should such a result need `--pick`?
- **A 0644 file in a 0700 folder** gets a 0644 restoration outside that folder, which anyone can read.
- **A private FILE's restoration keeps the old file's write bits.** Replacing a 0622 file left it 0622, so others can change it.
- **A pipe that changes the bytes hides its source.** `gunzip -c cv.gz | mismatch /dev/stdin … -o cv.gz -f` replaces cv.gz.
- **A bit that flips between two other mishaps can be missed,** and the report then suggests an edit. For example, `é, a\nb\n` was converted to CRLF, its first CR became 0x8d, and it was then read as Latin-1.

## 2027-01-09, second review, of b72f508
The code is the same as in the review above, so that one's bugs and gaps still stand.

### What I tried
- 57,000 small files, each with up to eight mishaps, from a new Python model, with `--max-mishaps` at the chain's length or at 9. I also checked the rules on which explanation is shown, and the line numbers. The only miss was an accidental CRLF, which NOTES.md allows.
- Forms that curl and Node really sent, including a form in a form and the same file twice. Empty files, odd lengths, checksums, file names and spellings of the options.
- A 4.5 GB file with a bit flipped past 4 GB, which was restored. Files of 200 MB with very short lines, or half made of padding. On 1,500 wrong checksums, coincidences stayed within the odds that the caution gives.
- Six real runs at once on one `--out`, 40 times, and 150 runs that were sent a signal at a random moment. The file was always whole. Some of the racing runs with `--force` exit with 2 and "it's busy".
- Default access lists, set-group-ID folders, locks, a stranger's file under the hidden name, and `--out` through /dev/fd.
- Files and folders that can't be read or written. For those I stayed root, but ran the program without root's right to ignore modes and owners.

### Bugs
None of these loses a file or gives a wrong restoration.

1. **A quoted line is cut short with no mark, even in the middle of a number.** This happens in plain ASCII, and on lines of ordinary length.
   - Input: `printf 'Salary: $150,000 a year, from 1 March 2018\n' > t; mismatch t -l 43 -c f566f080`. The original says 2019.
   - Right answer: the whole line, or a mark such as "…" where it's cut. The report says that this is what the line was, and the owner reads it to decide whether anything important changed. Neither README.md nor NOTES.md says that it may be only a part.
   - What it did: "Line 1 was: 0,000 a year, from 1 March 2019". The other end is cut too: `Since 2018 the rent for this flat is $12,500 a year` and an LF, with `-l 52 -c 8659c239`, gives "Line 1 was: Since 2019 the rent for this flat is $12".
2. **200 MB of text with short lines can take a minute.**
   - Input: one column of data with a heading, converted to CRLF. `python3 -c 'print("année\r\n" + "0\r\n1\r\n" * 33000000, end="")' > t; mismatch t -l 132000007 -c 70b7098c`.
   - Right answer: the report in about the 1 to 5 seconds that README.md gives for 200 MB of text on four cores. Its exception is only for a file that's nothing but line endings or one accented letter.
   - What it did: it took 32 to 42 s on four cores, and 50 to 70 s with three blank lines at the end (`-l 132000010 -c 840422a2`). A column of readings such as `21.5` took 30 s, and lines of 34 bytes took 8 s. With `-m 1`, the first file takes 1 s.
3. **`--force` can't replace a file in a folder that you may write in but not list,** such as a drop box.
   - Input: as a user whom modes bind, `printf 'secret\r\n' > t; mkdir d; echo old > d/o; chmod 300 d; mismatch t -l 7 -c e2ebb28c -o d/o -f`.
   - Right answer: d/o is replaced. README.md says that this needs room and "the right to write in the folder", and a new name in d is written without trouble.
   - What it did: `"d/o": access is denied`, and exit 2. The old file stayed.
4. **`--force` can change the old file's group without a word.**
   - Input: as such a user, run that command with `-o o -f`, where o is your own 0644 file, in a group that you aren't in.
   - Right answer: o keeps its group, as README.md says without exception, or it's refused, as it is if o has mode 0640.
   - What it did: exit 0, and o is now in your own group. Nobody's access changes until its mode does.

### Known gaps that could hurt, for the owner to decide
- **A large here-string isn't a pipe, so its source isn't protected.** `mismatch /dev/stdin … -o cv.txt -f <<< "$(cat cv.txt)"` is refused for 8 bytes, but replaced a cv.txt of 200 KB, which bash passes as a temporary file. Should a file with exactly FILE's bytes be spared whenever FILE is standard input?
- **A data URL with a comma in its media type isn't unwrapped,** as the ticket on wrappers asked. But browsers can write one for a recording, as in `data:video/webm;codecs=vp8,opus;base64,…`. The report says that it "may have been edited", with no hint of base64, and README.md doesn't give this limit.
