# triage

`triage` is for release engineers who face hundreds of failed tests after a nightly run, most of
them from problems that are already known. It labels each of those failures with its ticket, and
groups the rest by the lines they share, so that you can look into each new problem once.

It recognizes a known problem by a *signature*, which is a piece of text from past output, such as
an error message. Once you've filed a ticket for a group, it helps you add a signature for that too.

## Label, draft, and label again

Run `stet build`, which writes `tmp/main`, and put that on your PATH as `triage`. Then make a copy
of the example night, since you're going to change one of its files:

    $ cp -r example tmp/example
    $ cd tmp/example

The folder `logs` has one file of output for each failed test. The file `known-issues.txt` has a
ticket's name and a signature on each line, and a ticket may have several lines. For your own
project, you can start with an empty file.

    # One signature on each line. Add new ones at the end.
    NET-12: Connection refused
    DB-7: db.internal:5432: Connection refused
    NET-12: No route to host

**First, label the night.** Give `label` the known issues, and then any files or folders of output:

    $ triage label known-issues.txt logs
    NET-12: Connection refused
      logs/login.txt

    DB-7: db.internal:5432: Connection refused
      logs/checkout.txt

    Group 1 (2 failures)
      | OSError: No space left on device: <tmp>
      | FAILED in <n>s
      logs/export.txt
      logs/upload.txt

    Group 2 (1 failure)
      | Segmentation fault at <n>
      | RUN render
      | FAILED in <n>s
      logs/render.txt

    5 failures: 2 known, 3 unmatched in 2 groups

A signature is searched for exactly as it's written. If several occur, the longest wins, and of
equally long ones, the earliest in the file. That's why `checkout.txt` went to DB-7.

The three failures that have no signature are *unmatched*, and are put in groups. Each group shows
some lines that all its failures share. Those lines are *masked*, which means that what changes from
run to run is hidden: numbers and addresses become `<n>`, and temporary paths become `<tmp>`.

**Next, draft a signature for a group.** `draft` opens the group in the editor that `$VISUAL` or
`$EDITOR` names, with a sample of its output and some suggested signatures. Here the first is:

    TICKET: OSError: No space left on device:

Replace `TICKET` with your ticket's name, say `OPS-3`, and then save and quit. The line is appended
to the known issues, and you see which failures it labels:

    $ triage draft known-issues.txt logs --group 1
    Added OPS-3: OSError: No space left on device:
      logs/export.txt
      logs/upload.txt

    5 failures: 4 known, 1 unmatched in 1 group

**Then label again.** The full disk is now a known issue, tonight and on later nights:

    $ triage label known-issues.txt logs
    NET-12: Connection refused
      logs/login.txt

    DB-7: db.internal:5432: Connection refused
      logs/checkout.txt

    OPS-3: OSError: No space left on device:
      logs/export.txt
      logs/upload.txt

    Group 1 (1 failure)
      | Segmentation fault at <n>
      | RUN render
      | FAILED in <n>s
      logs/render.txt

    5 failures: 4 known, 1 unmatched in 1 group

The groups are numbered from the largest, so their numbers change after an addition. Without
`--group`, `draft` opens the first.

## Limits that you can run into

- **A signature doesn't match through color codes, or in UTF-16 output.** So text that you copy from
  a terminal can miss, and the failure stays unmatched. Have the tests print UTF-8 without color, or
  choose text that has no color code inside it.
- **If several platforms print equal output, one outage can become a group for each test.** Each
  test's failures then share a line of their own, such as its name. To see the outage as one group,
  label one platform's output by itself.
- **The groups are a guess.** A test runner's banner alone can group unrelated failures. An outage
  can be split over several groups, which one drafted signature then labels together.
- **In a JUnit report, what a suite printed isn't part of its tests' output.** Some runners put
  everything in the suite's `system-out` and `system-err`, and a signature from there won't label
  its tests. Have the runner record output for each test, or choose text from the failure itself.
- **All the output is held in memory.** A night of 900 failures, with 750 MB of output and 5,000
  signatures, took 21 seconds and 2.8 GB. Megabytes of signatures can take up to 4 GB more.
- **Each JUnit report is held whole in memory while it's read.** One of 200 MB, with 100,000 tests
  and 1,000 failures, took 1 second and 440 MB. With 40 properties for each test, it took 2 seconds
  and 1.1 GB.

## Reading JUnit reports

With `--junit`, both commands read JUnit XML reports, or folders of them:

    $ triage label known-issues.txt reports --junit
    NET-12: Connection refused
      login.test_guest (reports/linux.xml, reports/mac.xml)

    Group 1 (2 failures)
      | KeyError: 'region'
      | cart/tax.py:<n>: in rate
      cart.test_tax (reports/linux.xml)
      billing.test_total (reports/linux.xml)

    4 failures: 2 known, 2 unmatched in 1 group

`label` gives a test that failed in several reports one line, but counts each of its failures. If it
failed for different reasons, it has a line under each. If one report has several failures with the
same name, the second ends in ` #2`, and so on.

A failure is a `testcase` or `testsuite` with a `failure` or `error` directly in it. Its output is
the `message` and the text of each of those, then its `system-out`, and then its `system-err`.
Escapes and CDATA are decoded, so write a signature as the test printed it.

A report is UTF-8 XML whose root is `testsuites` or `testsuite`. A file that you name may have any
name, but in a folder only names that end in `.xml` are read, and other kinds of XML are skipped.
The run stops, and lists and adds nothing, if a report is empty or malformed, if a named file isn't
a report, or if a named folder has none.

## More about groups and drafts

A group forms around a masked line that many unmatched failures have and the other failures lack,
and error messages count for most. Color and the blanks around a line are ignored. A line that has
been seen under two different tickets or groups is taken for a banner and usually forms no group, so
the groups get better as the known issues grow.

`draft` refuses a signature that occurs in none of the group's failures, and opens the editor again.
It also refuses a line that's just pasted from their output, such as `KeyError: 'user'`, which would
make a ticket called KeyError. Put the ticket's name in front, as in `BUG-4: KeyError: 'user'`. A
pasted line isn't recognized if the output has a color code inside it.

If you give up on a draft, your lines are printed so that you can use them later. If a new signature
takes a failure from another ticket, that's shown as `(was NET-12)`.

The exit code is 0 on success, even with unmatched failures, and 1 if a draft added nothing. It's 2
for a wrong argument, a broken or missing report, or a file that can't be read or written.

[NOTES.md](NOTES.md) has the finer rules, such as what counts as an address and how links are read.

## What's proved and what's only tested

What's proved holds for every input, so long as memory lasts and Stet's libraries do what they say.
What's only tested has been tried on examples and on generated input.

- **Labels.** It's proved that a failure gets the longest, earliest signature in its output, and is
  unmatched only if it has none. Finding the files and reading each once is only tested.
- **Groups.** It's proved that each unmatched failure is in exactly one group, that the failures in
  a group of two or more share a masked line, and that those with the same masked lines, if they
  have any, are together. Which other failures end up together is only tested.
- **Masking.** It's proved that it hides only color, the blanks around a line, and text that's
  shaped like a number, an address or a temporary path, and that color never changes how a line is
  masked. That the usual addresses and paths are hidden is only tested, and some others are missed.
- **What `label` prints.** It's proved that each failure is listed once, under its own signature or
  group, and that no name or output can add a line. The counts and the order are only tested.
- **JUnit reports.** It's proved that no file can crash the XML reader, and that once a report is
  decoded, each of its failures is found and has just its own output. Decoding the XML, refusing a
  malformed report and naming the tests are only tested.
- **The known issues.** It's proved that `label` writes no file, and that the text which `draft`
  saves keeps the old issues, unchanged and in order. That the file survives a crash, a full disk or
  two drafts at once is only tested.
- **Drafts.** It's proved that `draft` adds no line that's just text from the group's output. Every
  run checks that each suggestion occurs in all of the group's failures, and each new signature in
  at least one. The editor, the choice of suggestions, what `draft` prints, and that it adds exactly
  the lines you saved are only tested.

That a run ends, how soon, and that the program as a whole doesn't crash are only tested.
`stet prove --list-claims` prints all that's proved, and `stet test --scripts` runs all the tests.
