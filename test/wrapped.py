#!/usr/bin/env python3
"""Runs the built program, $PROGRAM, on large files that Python's own encoders wrapped."""
import base64

from program import check_restored


def form(parts):
    headers = b'--XyZ\r\nContent-Disposition: form-data; name="cv"\r\n\r\n'
    return b"".join(headers + part + b"\r\n" for part in parts) + b"--XyZ--\r\n"


# Each of these uploads is about 200 MB.
text = "".join(f"* Résumé {n} — Jürgen’s café?\n" for n in range(3_500_000)).encode()
windows = text.replace(b"\n", b"\r\n")
check_restored(text, base64.encodebytes(form([b"Ann", windows])), 3, mentions="part 2 of 2")
url = b"data:text/plain;base64," + base64.urlsafe_b64encode(text).rstrip(b"=")
check_restored(text, form([url, b""]), 2, mentions="a base64 data URL")

# Every part has the right length, and then every part fits.
parts = [f"Résumé {n:05}\r\n".encode() for n in range(1, 10_001)]
check_restored("Résumé 07777\n".encode(), form(parts), 4, mentions="part 7777 of 10000")
check_restored("Résumé 00001\n".encode(), form([parts[0]] * 10_000), 4, mentions="part 1 of 10000")
