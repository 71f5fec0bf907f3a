#!/bin/sh
# Tests the built program, $PROGRAM, against the system's own tools. It runs in an empty folder.
set -eu
umask 022

# Runs the program on a file, with the length and checksum that cksum gives for `original`. It saves
# what's printed in `out`, and checks the exit code.
explain() {
  expected_code=$1
  shift
  cksum < original > sum
  read -r checksum length < sum
  code=0
  "$PROGRAM" "$@" -a cksum -c "$checksum" -l "$length" > out 2>&1 || code=$?
  [ "$code" = "$expected_code" ] || { echo "$*: exit code $code: $(cat out)"; exit 1; }
}

expect_text() {
  grep -qF -- "$1" out || { echo "expected '$1', but got: $(cat out)"; exit 1; }
}

expect_mode() {
  [ -n "$(find "$1" -perm "$2")" ] || { echo "expected mode $2, but got: $(ls -l "$1")"; exit 1; }
}

for line in $(seq 100); do echo "Résumé of Zoë, line $line — “quoted”"; done > original
explain 0 original
expect_text 'The file is intact'

sed 's/$/\r/' original > windows
explain 0 windows --out restored
expect_text 'from LF to CRLF'
cmp original restored
expect_mode restored 644

# A private file's restoration has mode 0600, whether the umask allows more or less.
cp windows private
chmod 640 private
for mask in 022 000 277; do
  (umask "$mask" && explain 0 private --out "private$mask")
  cmp original "private$mask"
  expect_mode "private$mask" 600
done
expect_mode private 640

# FILE survives being named as the output, directly or through a link.
cp windows before
ln windows hard
ln -s windows soft
for name in windows hard soft; do
  explain 2 windows --out "$name"
  explain 2 windows --out "$name" --force
done
explain 2 /dev/stdin --out windows --force < windows
cat windows | explain 2 /dev/stdin --out windows --force
expect_text 'holds your original'
cmp windows before

# --force replaces a file, which keeps its mode unless others could read a private restoration.
mkdir tries
replace() {
  rm -f tries/old && echo 'an earlier try' > tries/old && chmod "$2" tries/old
  (umask 077 && explain 0 "$1" --out tries/old --force)
  expect_text 'Wrote restoration 1 to tries/old, replacing the file that was there.'
  cmp original tries/old
  expect_mode tries/old "$3"
}
replace windows 664 664
replace windows 444 444
replace private 644 600
replace private 400 400
replace private 711 711

# What's piped in replaces a file of the same length, if that has other bytes.
tr R r < windows > tries/old
cat windows | explain 0 /dev/stdin --out tries/old --force
cmp original tries/old

mkfifo fifo
for name in tries fifo /dev/null; do
  explain 2 windows --out "$name" --force
  expect_text 'already exists'
done

# A write that fails partway leaves the old file, and nothing beside it.
echo 'an earlier try' > tries/old
for name in windows private; do (ulimit -f 1 && explain 2 "$name" --out tries/old --force); done
echo 'an earlier try' | cmp - tries/old
[ "$(ls -A tries)" = old ]

# A pipe can be restored too, and counts as private.
cat windows | explain 0 /dev/stdin --out piped
cmp original piped
expect_mode piped 600

printf 'CafÃ©\n' | "$PROGRAM" /dev/stdin --length 6 --checksum 8ee8e9e4 --out piped.txt > out
"$PROGRAM" piped.txt --length 6 --checksum 8ee8e9e4 >> out
diff - out << 'END'
Expected: 6 bytes, CRC-32 8ee8e9e4
Found:    8 bytes, CRC-32 6d3e963f

Explained: one restoration has the expected length and checksum.

Restoration 1, after 1 mishap:
  - The text was read as Windows-1252 and encoded again as UTF-8.
  The content changed: characters outside ASCII, such as accented letters, were re-encoded.

Wrote restoration 1 to piped.txt.
The file is intact: 6 bytes, CRC-32 8ee8e9e4.
END
printf 'Café\n' | cmp - piped.txt
expect_mode piped.txt 600

# A stopped run's hidden file isn't cleared away if it's what was piped in.
hidden=.n1.08b37b07b558d4c0.saving~
printf 'secret\r\n' > "$hidden"
{ cat "$hidden" | "$PROGRAM" /dev/stdin -l 7 -c e2ebb28c -o n1 || echo "exit $?"; } > out 2>&1
"$PROGRAM" "$hidden" --length 8 --checksum 997ab4ed >> out
diff - out << 'END'
Expected: 7 bytes, CRC-32 e2ebb28c
Found:    8 bytes, CRC-32 997ab4ed

Explained: one restoration has the expected length and checksum.

Restoration 1, after 1 mishap:
  - Line endings were converted from LF to CRLF.
  If the file is plain text, no words changed. Any other kind may be broken until it's restored.
mismatch: FILE is an unfinished save, which --out could remove. Rename it first
exit 2
The file is intact: 8 bytes, CRC-32 997ab4ed.
END
[ ! -e n1 ]

# A named pipe is private even if everyone can read it, or a public file takes its name meanwhile.
mkfifo -m 644 named
timeout 60 sh -c 'exec > named; rm named; cp windows named; cat windows' &
explain 0 named --out replaced
wait
cmp original replaced
expect_mode replaced 600

# Python writes what an upload service with the wrong character set would.
python3 -c '
import sys
sys.stdout.buffer.write(open("windows", "rb").read().decode("latin-1").encode())' > doubled
explain 0 doubled --out undoubled
expect_text 'read as Latin-1'
cmp original undoubled

echo 'something else' > other
explain 1 other
