#!/usr/bin/env python3
"""Checks which hidden files the built program, $PROGRAM, clears away when its FILE is a pipe."""
import itertools
import os
import subprocess
import tempfile

DAMAGED = b"secret\r\n"


def hidden_name(name, suffix):
    """Each case checks this guess, by seeing that such a file is removed if it has other bytes."""
    number = 0xCBF29CE484222325
    for byte in name.lower():
        number = (number ^ byte) * 0x100000001B3 % 2**64
    start = name if len(name) <= 222 else name[:222].decode(errors="ignore").encode()
    return b".%s.%016x%s.saving~" % (start, number, suffix)


def restore(out, files, *options):
    """Runs in a new folder with these files, where None is a folder. Returns what's there then."""
    folder = tempfile.mkdtemp(dir=b".")
    for name, contents in files.items():
        if contents is None:
            os.mkdir(os.path.join(folder, name))
        else:
            with open(os.path.join(folder, name), "wb") as file:
                file.write(contents)
    command = [os.environ["PROGRAM"], "/dev/stdin", "-l", "7", "-c", "e2ebb28c", *options]
    command += ["-o", os.path.join(folder, out)]
    result = subprocess.run(command, input=DAMAGED, capture_output=True, timeout=300)
    left = {name: read(os.path.join(folder, name)) for name in os.listdir(folder)}
    return result.returncode, result.stderr, left


def read(path):
    if os.path.isdir(path):
        return None
    with open(path, "rb") as file:
        return file.read()


names = [b"n1", b"CV.txt", b".dot", b"a\xffb", "Résumé".encode(), b"n" * 222, b"N" * 255]
names += [b"a" * n + "😀".encode() * 60 for n in range(4)]

# If something is in the way of its first hidden name, a replacement takes the next.
ways = [([], False, [b""]), (["-f"], False, [b""]), (["-f"], True, [b""])]
ways += [(["-f"], True, [b"", b"-2"]), (["-f"], True, [b"", b"-2", b"-3"])]

for out, (options, is_taken, suffixes) in itertools.product(names, ways):
    *blocked, hidden = [hidden_name(out, suffix) for suffix in suffixes]
    rest = dict.fromkeys(blocked) | ({out: b"an earlier try\n"} if is_taken else {})

    # The piped bytes stay in a file that isn't in the save's way.
    rest[hidden_name(b"other", b"")] = DAMAGED
    for other_bytes in [b"", b"Secret\r\n", DAMAGED + b"\n"]:
        outcome = restore(out, rest | {hidden: other_bytes}, *options)
        assert outcome == (0, b"", rest | {out: b"secret\n"}), (out, options, outcome)

    files = rest | {hidden: DAMAGED}
    code, errors, left = outcome = restore(out, files, *options)
    assert code == 2 and b"unfinished save" in errors and left == files, (out, options, outcome)

# A name that can't be written is refused as it always is.
for existing, options in [(b"an earlier try\n", []), (None, ["-f"])]:
    files = {b"n1": existing, hidden_name(b"n1", b""): DAMAGED}
    code, errors, left = outcome = restore(b"n1", files, *options)
    assert code == 2 and b"already exists" in errors and left == files, outcome
