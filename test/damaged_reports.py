#!/usr/bin/env python3
"""Damages a report at random, and checks that triage reads it just as Python's XML parser does.

The optional argument is the number of reports to try.
"""
import os
import random
import re
import subprocess
import sys
from xml.parsers import expat

# The prolog isn't damaged, since triage passes over what it says.
PROLOG = '<?xml version="1.0"?>\n<!DOCTYPE testsuites>\n'
BODY = """<!-- night --><testsuites><testsuite name='s'>
<testcase name="a"><failure message="x &lt; &#121;">é<![CDATA[<b>]]></failure></testcase>
<testcase name="b" classname='c'><?pi x?><error/><system-out>&amp;</system-out></testcase>
<testcase name="d"/><error message='"'/></testsuite></testsuites><?end?>"""
DAMAGE = [*"<>&;/\"'=!?-[]# xé×1:", "", "--", "]]>", "<!--", "-->", "<![CDATA[", "<a>", "</a>"]
DAMAGE += ["<error/>", " name='a'", "&#x41;", "<?xml ?>", "\ufffe"]


def without_controls(document):
    """Triage accepts an escaped control character, and Python's parser doesn't."""
    return re.sub(rb"&#(\d+);", lambda escape: b"&#32;" if int(escape[1]) < 32 else escape[0], document)


def failure_count(document):
    """Returns None if the document isn't a well-formed report."""
    elements, open_elements = [], []

    def start(name, _):
        if open_elements and name in ("failure", "error"):
            open_elements[-1]["failed"] = open_elements[-1]["name"] in ("testcase", "testsuite")
        elements.append({"name": name, "failed": False})
        open_elements.append(elements[-1])

    parser = expat.ParserCreate()
    parser.StartElementHandler = start
    parser.EndElementHandler = lambda _: open_elements.pop()
    try:
        parser.Parse(document, True)
    except expat.ExpatError:
        return None
    is_report = elements[0]["name"] in ("testsuites", "testsuite")
    return sum(element["failed"] for element in elements) if is_report else None


rng = random.Random(1)
open("known", "w").close()
accepted = 0
for _ in range(int(sys.argv[1]) if len(sys.argv) > 1 else 2000):
    body = BODY
    for _ in range(rng.choice([1, 1, 2])):
        at = rng.randrange(len(body) + 1)
        body = body[:at] + rng.choice(DAMAGE) + body[at + rng.choice([0, 0, 1, 5]) :]
    document = (PROLOG + body).encode()
    with open("r.xml", "wb") as report:
        report.write(document)
    command = [os.environ["PROGRAM"], "label", "known", "r.xml", "--junit"]
    run = subprocess.run(command, capture_output=True, encoding="utf-8")
    count = failure_count(without_controls(document))
    if count is None:
        assert (run.returncode, run.stdout) == (2, "") and "r.xml" in run.stderr, (body, run)
    else:
        assert run.returncode == 0 and run.stdout.count(" (r.xml)") == count, (body, run)
        accepted += 1
assert accepted > 0
