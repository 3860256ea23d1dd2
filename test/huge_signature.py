#!/usr/bin/env python3
"""Labels failures when the signatures are too large for one searcher."""
import os
import random
import subprocess

# A searcher's tables grow with the signatures' size and with the number of different bytes in them.
letters = [chr(code) for code in [*range(0x21, 0x7F), *range(0xA1, 0x600)]]
huge = "".join(random.Random(1).choices(letters, k=4_000_000))
files = {
    "known": f"A-1: disk\nB-2: {huge}\nC-3: disk full\n",
    "a": "no disk",
    "b": f"disk full {huge}",
    "c": "disk full",
}
for name, text in files.items():
    with open(name, "w", encoding="utf-8") as file:
        file.write(text)

listing = subprocess.run(
    [os.environ["PROGRAM"], "label", "known", "a", "b", "c"], check=True, capture_output=True
).stdout.decode()
assert listing.replace(huge, "HUGE") == (
    "A-1: disk\n  a\n\nB-2: HUGE\n  b\n\nC-3: disk full\n  c\n\n3 failures: 3 known, 0 unmatched\n"
)
