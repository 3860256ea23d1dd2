#!/usr/bin/env python3
"""A long line and a long log together should cost about what they do apart, and not the product.

That's tried for each wording of the long line, and each part that it can play in a night.
"""
import itertools
import os
import resource
import subprocess
import tempfile

FAILURES = 12
words = ["".join(word) for word in itertools.product("ghijkmpqrs", repeat=4)]
long_log = "".join(f"DEBUG loaded {word}\n" for word in words)
wordings = ["reply: {}", "error in {}", "Error: {}", "{} Error:"]


# Each of these returns the outputs of a night.
def anchor(log, line):
    return [log + line] * FAILURES + ["Segmentation fault"]


def boilerplate(log, line):
    return [f"panic: {words[test // 2]}\n{log}{line}" for test in range(FAILURES)]


def labeled(log, line):
    return [f"{log}{line}\nrefused"] * FAILURES + [log + line] * 2


def outage(log, line):
    pairs = [f"panic: {words[test // 2]}\n{line}" for test in range(4)]
    return pairs + [f"RUN {words[test]}\n{log}{line}" for test in range(FAILURES)]


def write_night(folder, outputs):
    for number, output in enumerate(outputs):
        with open(f"{folder}/{number:03}", "w") as file:
            file.write(output)


def seconds(command, outputs):
    """Returns the processor's time, which other scripts affect less than the clock's."""
    with tempfile.TemporaryDirectory(dir=".") as folder:
        write_night(folder, outputs)
        before = resource.getrusage(resource.RUSAGE_CHILDREN).ru_utime
        run = subprocess.run(
            [os.environ["PROGRAM"], command, "known", folder],
            env={**os.environ, "VISUAL": "true"},
            capture_output=True,
        )
        unsaved = b"triage: nothing was added: no signature was drafted\n"
        assert (run.returncode, run.stderr) == ((1, unsaved) if command == "draft" else (0, b""))
        return resource.getrusage(resource.RUSAGE_CHILDREN).ru_utime - before


with open("known", "w") as known:
    known.write("NET-1: refused\n")

cases = itertools.product(["label"], [anchor, boilerplate, labeled, outage], wordings)
for command, night, wording in [*cases, ("draft", anchor, wordings[1])]:
    short_line, long_line = wording.format("null"), wording.format('{"user":null},' * 70_000)
    apart = seconds(command, night(long_log, short_line)) + seconds(command, night("", long_line))
    together = seconds(command, night(long_log, long_line))
    case = f"{command}, {night.__name__}, {wording!r}"
    assert together < 3 * apart + 0.5, f"{case}: {together:.1f} s together, {apart:.1f} s apart"

# At full size, 100 such failures get the right answer, and don't take minutes.
reply = "unexpected response: [" + '{"user":"someone","error":null},' * 32_000 + "]"
os.mkdir("logs")
write_night("logs", [f"{long_log}{reply}\n"] * 100 + ["Segmentation fault\n"])
command = [os.environ["PROGRAM"], "label", "known", "logs"]
run = subprocess.run(command, check=True, capture_output=True, encoding="utf-8", timeout=40)
assert run.stdout.splitlines() == [
    "Group 1 (100 failures)",
    f"  | {reply[:200]}…",
    "  | DEBUG loaded gggg",
    "  | DEBUG loaded gggh",
    *(f"  logs/{number:03}" for number in range(100)),
    "",
    "Group 2 (1 failure)",
    "  | Segmentation fault",
    "  logs/100",
    "",
    "101 failures: 0 known, 101 unmatched in 2 groups",
]
