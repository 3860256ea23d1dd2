#!/usr/bin/env python3
"""Masks lines of a megabyte that repeat any two fragments. A quadratic scan would take minutes."""
import itertools
import os
import subprocess

fragments = ["\\", "\\n", "/", "/tmp/", "é", "1", "a", ":", "-", "\x1b[m", "\x1b["]
open("known", "w").close()
for pair in itertools.product(fragments, repeat=2):
    unit = "".join(pair)
    with open("output", "w", encoding="utf-8") as file:
        file.write(unit * (1_000_000 // len(unit)))
    print(pair, flush=True)
    command = [os.environ["PROGRAM"], "label", "known", "output"]
    subprocess.run(command, check=True, capture_output=True, timeout=20)
