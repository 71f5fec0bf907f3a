#!/usr/bin/env python3
"""Checks that the built program, $PROGRAM, never replaces a FILE that's saved during its run."""
import os
import subprocess
import threading
from pathlib import Path

LINE = b"one line of an ordinary log file\n"
log = Path("log.txt")


def start(arguments):
    command = [os.environ["PROGRAM"], *arguments.split()]
    return subprocess.Popen(command, stdout=subprocess.PIPE, stderr=subprocess.PIPE, text=True)


# A newer log takes the name after the old one was read.
os.symlink(log, "link")
windows = LINE.replace(b"\n", b"\r\n") * 6_000_000
newer = windows + b"a new line\r\n"
for arguments in ["log.txt", "link --max-mishaps 1"]:
    log.write_bytes(windows)
    Path("newer").write_bytes(newer)
    run = start(f"{arguments} -l 198000000 -c 7a5fdfb5 -o log.txt -f -p 1")
    run.stdout.readline()
    os.rename("newer", log)
    _, errors = run.communicate(timeout=300)
    assert run.returncode == 2 and "holds your original" in errors, (run.returncode, errors)
    assert log.read_bytes() == newer

# Another program saves the log over and over, so it can change between any two steps of a run.
log.write_bytes(b"secret\r\n")
is_done = threading.Event()


def keep_saving():
    while not is_done.is_set():
        Path("newer").write_bytes(b"secret\r\n")
        os.rename("newer", log)


threading.Thread(target=keep_saving, daemon=True).start()
for name in ["log.txt", "link"] * 200:
    run = start(f"{name} -l 7 -c e2ebb28c -o log.txt -f")
    report, _ = run.communicate(timeout=300)
    assert run.returncode == 2, report
is_done.set()
