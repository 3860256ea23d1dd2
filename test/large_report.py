#!/usr/bin/env python3
"""Labels a 200 MB report of 100,000 tests, and compares it with its 1,000 failures as files."""
import os
import random
import subprocess
from xml.sax.saxutils import escape, quoteattr

rng = random.Random(1)


def word():
    return "".join(rng.choices("ghijklmnopqrstuvwxyz", k=8))


def label(*arguments):
    command = [os.environ["PROGRAM"], "label", "known", *arguments]
    return subprocess.run(command, check=True, capture_output=True, text=True, timeout=60).stdout


signatures = [f"{word()}Exception: <{word()}> & '{word()}'" for _ in range(500)]
causes = signatures[:20] + [f"{word()}Error: lost {word()}" for _ in range(20)]
with open("known", "w") as known:
    known.writelines(f"BUG-{number}: {text}\n" for number, text in enumerate(signatures))

chatter = "".join(f"03:00:{line:02} INFO <worker {line}> is handling {word()}\n" for line in range(36))
os.mkdir("logs")
with open("night.xml", "w") as report:
    report.write('<?xml version="1.0" encoding="UTF-8"?>\n<testsuite>\n')
    for test in range(100_000):
        name = f"logs/{test:06}"
        report.write(f'<testcase name="{name}" time="0.1">')
        if test % 100 == 0:
            message, trace = rng.choice(causes), f"\x1b[31mat {word()}.py:{test}\x1b[0m"
            report.write(f"<failure message={quoteattr(message)}><![CDATA[{trace}]]></failure>")
            printed = chatter
            with open(name, "w") as log:
                log.write(f"{message}\n{trace}\n{printed}")
        else:
            printed = chatter + rng.choice(signatures)
        report.write(f"<system-out>{escape(printed)}</system-out></testcase>\n")
    report.write("</testsuite>\n")

assert os.path.getsize("night.xml") >= 200_000_000
from_report = label("night.xml", "--junit")
assert from_report.count(" (night.xml)\n") == 1000
assert from_report.replace(" (night.xml)\n", "\n") == label("logs")
