#!/usr/bin/env python3
"""Runs the built program, $PROGRAM, on large files, with checksums from zlib."""
from program import check_restored, explain


def flipped(data, offset, mask):
    changed = bytearray(data)
    changed[offset] ^= mask
    return changed


text = "".join(f"* Résumé {n} — Jürgen’s café\n" for n in range(500_000)).encode()
windows = text.replace(b"\n", b"\r\n")

# All four kinds of mishap at once.
doubled = windows.decode("latin-1").encode()
check_restored(text, flipped(doubled, 20_000_000, 0x10) + bytes(4096), 4)

# A flip breaks a converted line ending, and a million bytes could be the one.
check_restored(windows, flipped(text, text.index(b"\n", 15_000_000), 0x20), 2)

# A large restoration replaces an earlier try that's larger still.
with open("restored", "wb") as file:
    file.write(doubled)
check_restored(text, windows, 1, "--force")

# Past 512 MiB, two different bits have the same effect on CRC-32.
zeros = bytes(2**29 + 100)
result = explain(flipped(zeros, 7, 0x01), zeros, "--max-mishaps", "1")
assert result.returncode == 3 and "Ambiguous: 2 different" in result.stdout, result
assert "offset 7 " in result.stdout and "offset 536,870,918 " in result.stdout, result
