#!/usr/bin/env python3
"""Labels nights with many tests or many reports, and checks that every path is shown."""
import os
import subprocess

with open("known", "w") as known:
    known.write("NET-12: Connection refused\n")

for report_count, test_count in [(3, 50_000), (5_000, 4)]:
    folder = f"night{report_count}"
    os.mkdir(folder)
    paths = [f"{folder}/{number:04}.xml" for number in range(report_count)]
    for number, path in enumerate(paths):
        with open(path, "w") as report:
            report.write("<testsuite>")
            for test in range(test_count):
                message = "disk is full" if test % 2 else "Connection refused"
                report.write(f'<testcase name="t{test}"><error>{number}: {message}</error></testcase>')
            report.write("</testsuite>")

    command = [os.environ["PROGRAM"], "label", "known", folder, "--junit"]
    run = subprocess.run(command, check=True, capture_output=True, text=True, timeout=60)
    lines = [f"  t{test} ({', '.join(paths)})" for test in range(test_count)]
    half = report_count * test_count // 2
    assert run.stdout.splitlines() == [
        "NET-12: Connection refused",
        *lines[0::2],
        "",
        f"Group 1 ({half:,} failures)",
        "  | <n>: disk is full",
        *lines[1::2],
        "",
        f"{2 * half:,} failures: {half:,} known, {half:,} unmatched in 1 group",
    ]
