# triage

Labels failed tests with their known issues, groups the rest by the output lines they share, and
helps you register a signature for a group.

Build it with `stet build`, which writes `tmp/main`. Put that on your PATH as `triage`.

## Labeling a night's failures

Keep the known issues in a text file, with a line for each signature. A ticket may have several.
To start from nothing, make an empty file.

    # One signature on each line. Add new ones at the end.
    NET-12: Connection refused
    DB-7: db.internal:5432: Connection refused
    NET-12: No route to host

Give `label` that file, and then files or folders with one file of output for each failed test:

    $ cd example
    $ triage label known-issues.txt logs
    NET-12: Connection refused
      logs/login.txt

    DB-7: db.internal:5432: Connection refused
      logs/checkout.txt

    Group 1 (2 failures)
      | OSError: No space left on device: <tmp>
      | FAILED in <n>s
      logs/export.txt
      logs/upload.txt

    Group 2 (1 failure)
      | Segmentation fault at <n>
      | RUN render
      | FAILED in <n>s
      logs/render.txt

    5 failures: 2 known, 3 unmatched in 2 groups

A signature is searched for exactly as it's written. The longest one that occurs wins, and of
equally long ones, the one that's earliest in the file.

For grouping, numbers and addresses become `<n>` and temporary paths `<tmp>`. A group forms around a
line that many unmatched failures have and the other failures lack, and error messages count for
most. A line that has been seen under two different tickets or groups is boilerplate, like a test
runner's banner, and forms no group. So the groups get better as the known issues grow.

## Drafting a signature

    $ triage draft known-issues.txt logs --group 1

This opens the group in `$VISUAL` or `$EDITOR`, with suggested signatures and a sample of the output.
Replace `TICKET` with the ticket's name, say `OPS-3`, and save. The line is appended to the file:

    Added OPS-3: OSError: No space left on device:
      logs/export.txt
      logs/upload.txt

    5 failures: 4 known, 1 unmatched in 1 group

A signature that occurs in none of the group's failures is refused, and the editor opens again. If a
new signature takes a failure from another ticket, that's shown as `(was NET-12)`. The groups are
numbered from the largest, so their numbers change after an addition. Without `--group` you get the
first.

The exit code is 0 on success, even with unmatched failures, 1 if a draft added nothing, and 2 for a
wrong argument or a file that can't be read or written.

All the output is held in memory. 900 failures with 750 MB of output and 5,000 signatures took 14
seconds and 2.8 GB.

## What's proved and what's tested

Proved, for any signatures and outputs once they've been read (the claims are on `run` in
src/triage.stet, and rely on the proofs of the search library):
- A failure's signature occurs in its output, none that occurs is longer, and ties go to the
  earliest. A failure is unmatched only if no signature occurs.
- Every unmatched failure is in exactly one group, and no labeled failure is in any.
- A group of two or more has a shared masked line, and all its members have each line that's
  recorded as shared.

Also proved: the text that `draft` prepares for saving begins with the file's old text, unchanged,
and `label` writes no file.

Only tested: reading the files, what's masked, which failures end up together, the suggestions, the
editor, the printed report, that an addition reads back, and that the file survives a crash, a full
disk or two drafts at once.

Checked on every draft: each new signature occurs in at least one of the group's failures.
