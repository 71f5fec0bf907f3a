#!/usr/bin/env python3
"""Checks that the built program, $PROGRAM, doesn't write what only fits by coincidence."""
import os

from program import explain

# A word of a large log was edited, and a flipped bit happens to fit.
line = b"one line of an ordinary log file\n"
edited = line * 27 + line.replace(b"ordinary", b"ORDINARY") + line * 299_972
result = explain(edited, line * 300_000, "--out", "restored")
assert result.returncode == 3 and "\nUncertain: " in result.stdout, result
assert not os.path.exists("restored")
