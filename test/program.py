"""Runs the built program, $PROGRAM, for the scripts beside this module."""
import os
import subprocess
import zlib


def explain(damaged, original, *options):
    """Asks about a file with these bytes, giving the original's length and zlib's checksum."""
    with open("damaged", "wb") as file:
        file.write(damaged)
    command = [os.environ["PROGRAM"], "damaged", "-l", str(len(original))]
    command += ["-c", f"{zlib.crc32(original):08x}", *options]
    return subprocess.run(command, capture_output=True, text=True, timeout=300)


def check_restored(original, damaged, mishaps, *options, mentions=""):
    result = explain(damaged, original, "-m", str(mishaps), "--out", "restored", *options)
    assert result.returncode == 0 and mentions in result.stdout, result
    with open("restored", "rb") as file:
        assert file.read() == original
    os.remove("restored")
