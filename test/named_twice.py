#!/usr/bin/env python3
"""Reaches files and links by any two paths, and checks that each is listed just once."""
import itertools
import os
import subprocess

with open("known", "w") as known:
    known.write("NET-1: refused\n")
for folder in ["logs/linux", "logs/mac"]:
    os.makedirs(folder)
with open("logs/a.xml", "w") as report:
    report.write("<testsuite name='s'><error>refused</error></testsuite>")
os.link("logs/a.xml", "logs/hard.xml")
os.symlink("a.xml", "logs/b.xml")
os.symlink("b.xml", "logs/c.xml")
os.symlink("../a.xml", "logs/linux/b.xml")
os.symlink("logs", "tonight")
folders = ["logs", "./logs", "logs/", "tonight", "logs/../logs", os.path.abspath("logs")]


def place(path):
    return os.path.join(os.path.realpath(os.path.dirname(path)), os.path.basename(path))


def check(outputs, options, names):
    """`names` are the entries of logs that the outputs should come to."""
    command = [os.environ["PROGRAM"], "label", "known", *outputs, *options]
    stdout = subprocess.run(command, check=True, capture_output=True, text=True).stdout
    lines = [line.strip() for line in stdout.splitlines() if line.startswith("  ")]
    listed = lines[0][len("s (") : -1].split(", ") if options else lines
    expected = sorted(place(f"logs/{name}") for name in names)
    assert sorted(map(place, listed)) == expected, (outputs, options, listed)


names = ["a.xml", "hard.xml", "b.xml", "c.xml", "linux/b.xml"]
for first, second in itertools.product(folders, repeat=2):
    for options in [[], ["--junit"]]:
        check([first, second], options, names)
        check([first, f"{second}/b.xml"], options, names)
        check([f"{first}/c.xml", second], options, names)
        check([f"{first}/b.xml", f"{second}/b.xml", f"{second}/c.xml"], options, ["b.xml", "c.xml"])

# `cp -al` makes hard links to links, which are failures of their own.
os.link("logs/linux/b.xml", "logs/mac/b.xml", follow_symlinks=False)
os.link("logs/b.xml", "logs/d.xml", follow_symlinks=False)
twins = ["b.xml", "d.xml", "linux/b.xml", "mac/b.xml"]
for first, second in itertools.product(folders, repeat=2):
    check([first, second], [], names + ["d.xml", "mac/b.xml"])
check([f"logs/{name}" for name in twins], [], twins)
check(["logs", "logs/b.xml"], [], names + ["d.xml", "mac/b.xml"])
