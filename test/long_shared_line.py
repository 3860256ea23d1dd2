#!/usr/bin/env python3
"""Labels nights in which long logs share a line of a megabyte, which mustn't take minutes."""
import itertools
import os
import subprocess

words = itertools.product("ghijkmpqrs", repeat=4)
log = "".join(f"DEBUG loaded {''.join(word)}\n" for word in words)
reply = "unexpected response: [" + '{"user":"someone","error":null},' * 32_000 + "]"

open("known", "w").close()
os.mkdir("logs")
paths = [f"logs/{number:03}" for number in range(100)]
for path in paths:
    with open(path, "w") as file:
        file.write(f"{log}{reply}\n")
with open("logs/other", "w") as file:
    file.write("Segmentation fault\n")

command = [os.environ["PROGRAM"], "label", "known", "logs"]
run = subprocess.run(command, check=True, capture_output=True, encoding="utf-8", timeout=40)
assert run.stdout.splitlines() == [
    "Group 1 (100 failures)",
    f"  | {reply[:200]}…",
    "  | DEBUG loaded gggg",
    "  | DEBUG loaded gggh",
    *(f"  {path}" for path in paths),
    "",
    "Group 2 (1 failure)",
    "  | Segmentation fault",
    "  logs/other",
    "",
    "101 failures: 0 known, 101 unmatched in 2 groups",
]
