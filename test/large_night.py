#!/usr/bin/env python3
"""Triages a large night with planted causes, and checks that each cause is found exactly.

The optional argument is the number of log lines in each output.
"""
import os
import random
import subprocess
import sys

FAILURES, SIGNATURES, NEW_PROBLEMS, ONE_OFFS = 900, 5000, 20, 15
log_lines = int(sys.argv[1]) if len(sys.argv) > 1 else 500
rng = random.Random(1)


def word():
    return "".join(rng.choices("ghijklmnopqrstuvwxyz", k=8))


signatures = [f"{word()}Exception: can't {word()} the {word()}" for _ in range(SIGNATURES)]
problems = [f"{word()}Error: lost {word()}" for _ in range(NEW_PROBLEMS)]
chatter = [word() for _ in range(20)]
with open("known", "w") as known:
    known.writelines(f"BUG-{number}: {text}\n" for number, text in enumerate(signatures))

os.mkdir("logs")
planted = {}
for test in range(FAILURES):
    if test < ONE_OFFS:
        cause = f"panic: {word()}"
    elif test % 4 == 0:
        cause = rng.choice(problems)
    else:
        cause = rng.choice(signatures[-100:])
    name = f"logs/test_{test:03}"
    planted.setdefault(cause, []).append(name)
    with open(name, "w") as log:
        log.write(f"=== RUN {word()}\n")
        for line in range(log_lines):
            # Every other line is like no other, even when it's masked.
            text = word() if line % 2 else rng.choice(chatter)
            log.write(f"2027-01-07T03:00:{line % 60:02} INFO worker {line} is handling {text}\n")
        log.write(f"{cause} at {rng.getrandbits(48):#x} in /tmp/{word()}/db\n")
        log.write(f"FAILED (errors=1) in {rng.random():.2f}s\n")

listing = subprocess.run(
    [os.environ["PROGRAM"], "label", "known", "logs"], check=True, capture_output=True, text=True
).stdout
found = {}
for section in listing.split("\n\n")[:-1]:
    title, *lines = section.splitlines()
    # A group's cause has to be the first line that's shown for it.
    cause = lines[0][4:].split(" at <n>")[0] if title.startswith("Group") else title.split(": ", 1)[1]
    assert cause not in found, cause
    found[cause] = [line.strip() for line in lines if not line.startswith("  |")]
assert found == planted, set(found) ^ set(planted)
