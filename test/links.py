#!/usr/bin/env python3
"""Checks which links are followed, and that each counts once however it's reached."""
import itertools
import os
import subprocess

REPORT = "<testsuite name='s'><error>refused</error></testsuite>"


def write(path, text):
    os.makedirs(os.path.dirname(path), exist_ok=True)
    with open(path, "w") as file:
        file.write(text)


def link(target, path):
    if os.path.islink(path):
        os.remove(path)
    os.symlink(target, path)


def label(*arguments):
    command = [os.environ["PROGRAM"], "label", "known", *arguments]
    return subprocess.run(command, capture_output=True, text=True)


def listed(*arguments):
    """Returns the paths that are listed, and checks the rest of what's printed."""
    run = label(*arguments)
    assert run.returncode == 0, run
    heading, *lines, blank, summary = run.stdout.splitlines()
    if "--junit" in arguments:
        paths = lines[0][len("  s (") : -1].split(", ")
        assert lines == [f"  s ({', '.join(paths)})"], run
    else:
        paths = [line[2:] for line in lines]
        assert lines == [f"  {path}" for path in paths], run
    failures = "1 failure" if len(paths) == 1 else f"{len(paths)} failures"
    assert (heading, blank) == ("NET-1: refused", ""), run
    assert summary == f"{failures}: {len(paths)} known, 0 unmatched", run
    return paths


def check_stops_at(path, *arguments):
    run = label(*arguments)
    assert (run.returncode, run.stdout) == (2, ""), run
    assert run.stderr.splitlines()[-1].startswith(f"triage: {path}: "), run


write("./known", "NET-1: refused\n")

# A run that's also reached through a link to its folder counts once.
write("runs/7/a", "refused\n")
link("7", "runs/latest")
assert listed("runs/7", "runs/latest", os.path.abspath("runs/7/a")) == ["runs/7/a"]

# A link is followed inside its folder. One that leads out of it, or nowhere, stops the run.
write("linked/a", "refused\n")
link("a", "linked/b")
assert listed("linked") == listed("linked", "./linked") == ["linked/a", "linked/b"]
for target in ["../runs/7/a", "missing"]:
    link(target, "linked/b")
    check_stops_at("linked/b", "linked")

# A file isn't taken for a link because it's named like that link's inode.
link("a", "linked/b")
details = os.lstat("linked/b")
name = f"{details.st_dev}:{details.st_ino}"
write(f"./{name}", "refused\n")
assert listed("linked/b", name) == ["linked/b", name]

# Among reports, a link that isn't named .xml only matters if there could be reports behind it.
write("reports/7/a.xml", REPORT)
link("7/a.xml", "reports/b.xml")
link("7/a.xml", "reports/c.log")
link("missing", "reports/d.log")
link("reports", "newest")
for outputs in [["reports"], ["reports", "./reports/b.xml", "newest", os.path.abspath("reports")]]:
    assert listed(*outputs, "--junit") == ["reports/7/a.xml", "reports/b.xml"]

# A hard link to a link is another report if it leads to another file.
subprocess.run(["cp", "-al", "reports", "copied"], check=True)
assert listed("reports/b.xml", "copied/b.xml", "--junit") == ["reports/b.xml", "copied/b.xml"]

for target in ["7", "../runs"]:
    link(target, "reports/latest")
    check_stops_at("reports/latest", "reports", "--junit")

# The rest reaches one folder's files and links by any two paths.
write("logs/a.xml", REPORT)
for folder in ["logs/linux", "logs/mac"]:
    os.mkdir(folder)
os.link("logs/a.xml", "logs/hard.xml")
link("a.xml", "logs/b.xml")
link("b.xml", "logs/c.xml")
link("../a.xml", "logs/linux/b.xml")
link("logs", "tonight")
folders = ["logs", "./logs", "logs/", "tonight", "logs/../logs", os.path.abspath("logs")]


def place(path):
    return os.path.join(os.path.realpath(os.path.dirname(path)), os.path.basename(path))


def check(outputs, options, names):
    """`names` are the entries of logs that the outputs should come to."""
    paths = listed(*outputs, *options)
    expected = sorted(place(f"logs/{name}") for name in names)
    assert sorted(map(place, paths)) == expected, (outputs, options, paths)


names = ["a.xml", "hard.xml", "b.xml", "c.xml", "linux/b.xml"]
for first, second in itertools.product(folders, repeat=2):
    for options in [[], ["--junit"]]:
        check([first, second], options, names)
        check([first, f"{second}/b.xml"], options, names)
        check([f"{first}/c.xml", second], options, names)
        check([f"{first}/b.xml", f"{second}/b.xml", f"{second}/c.xml"], options, ["b.xml", "c.xml"])

# Hard links to links are failures of their own, but the same report if they lead to the same file.
os.link("logs/linux/b.xml", "logs/mac/b.xml", follow_symlinks=False)
os.link("logs/b.xml", "logs/d.xml", follow_symlinks=False)
twins = ["b.xml", "d.xml", "linux/b.xml", "mac/b.xml"]
for first, second in itertools.product(folders, repeat=2):
    check([first, second], [], names + ["d.xml", "mac/b.xml"])
    check([first, second], ["--junit"], names)
check([f"logs/{name}" for name in twins], [], twins)
check([f"logs/{name}" for name in twins], ["--junit"], ["b.xml", "linux/b.xml"])
check(["logs", "logs/b.xml"], [], names + ["d.xml", "mac/b.xml"])
