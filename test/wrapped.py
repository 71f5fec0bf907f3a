#!/usr/bin/env python3
"""Runs the built program, $PROGRAM, on large files that Python's own encoders wrapped."""
import base64
import os
import subprocess
import zlib


def form(parts):
    headers = b'--XyZ\r\nContent-Disposition: form-data; name="cv"\r\n\r\n'
    return b"".join(headers + part + b"\r\n" for part in parts) + b"--XyZ--\r\n"


def check_restored(original, upload, mishaps, wrapper):
    with open("upload", "wb") as file:
        file.write(upload)
    command = [os.environ["PROGRAM"], "upload", "-l", str(len(original)), "-m", str(mishaps)]
    command += ["-c", f"{zlib.crc32(original):08x}", "--out", "unwrapped"]
    result = subprocess.run(command, capture_output=True, text=True, timeout=300)
    assert result.returncode == 0 and wrapper in result.stdout, result
    with open("unwrapped", "rb") as file:
        assert file.read() == original
    os.remove("unwrapped")


# Each of these uploads is about 200 MB.
text = "".join(f"* Résumé {n} — Jürgen’s café?\n" for n in range(3_500_000)).encode()
windows = text.replace(b"\n", b"\r\n")
check_restored(text, base64.encodebytes(form([b"Ann", windows])), 3, "part 2 of 2")
url = b"data:text/plain;base64," + base64.urlsafe_b64encode(text).rstrip(b"=")
check_restored(text, form([url, b""]), 2, "a base64 data URL")

# Every part has the right length, and then every part fits.
parts = [f"Résumé {n:05}\r\n".encode() for n in range(1, 10_001)]
check_restored("Résumé 07777\n".encode(), form(parts), 4, "part 7777 of 10000")
check_restored("Résumé 00001\n".encode(), form([parts[0]] * 10_000), 4, "part 1 of 10000")
