# triage

Labels failed tests with their known issues, groups the rest by the output lines they share, and
helps you register a signature for a group.

Build it with `stet build`, which writes `tmp/main`. Put that on your PATH as `triage`.

## Labeling a night's failures

Keep the known issues in a text file, with a line for each signature. A ticket may have several.
To start from nothing, make an empty file.

    # One signature on each line. Add new ones at the end.
    NET-12: Connection refused
    DB-7: db.internal:5432: Connection refused
    NET-12: No route to host

Give `label` that file, and then files or folders with one file of output for each failed test:

    $ cd example
    $ triage label known-issues.txt logs
    NET-12: Connection refused
      logs/login.txt

    DB-7: db.internal:5432: Connection refused
      logs/checkout.txt

    Group 1 (2 failures)
      | OSError: No space left on device: <tmp>
      | FAILED in <n>s
      logs/export.txt
      logs/upload.txt

    Group 2 (1 failure)
      | Segmentation fault at <n>
      | RUN render
      | FAILED in <n>s
      logs/render.txt

    5 failures: 2 known, 3 unmatched in 2 groups

A signature is searched for exactly as it's written. The longest one that occurs wins, and of
equally long ones, the one that's earliest in the file.

**A signature doesn't match through color codes, or in UTF-16 output.** So text that you copy from a
terminal can miss, and the failure is then reported as unmatched. Have the tests print UTF-8 without
color, or choose text that has no color code inside it.

For grouping, color codes and the blanks around a line are dropped. Then numbers and addresses
become `<n>` and temporary paths `<tmp>`. A group forms around a line that many unmatched failures
have and the other failures lack, and error messages count for most. A line that has been seen under
two different tickets or groups is boilerplate, like a test runner's banner, and forms no group. For
an error message such as `KeyError: 'user'`, only groups that formed around another such message
count. The groups get better as the known issues grow.

An outage's error can look like boilerplate, so there's one exception. If more than half of all the
unmatched failures are left alone in their groups and have one masked line, and no labeled failure
has that line, they become one group, whatever the line says. If several lines would do, one is
chosen as for any other group. The other groups stay as they are.

Output can't always tell an outage from a banner. So a banner alone can group unrelated failures,
and an outage can still be split over several groups, which one drafted signature then labels
together.

**If several platforms print equal output, one outage can become a group for each test.** Each test's
failures then share a line of their own, such as its name. To see the outage as one group, label one
platform's output by itself.

## Reading JUnit reports

With `--junit`, `label` and `draft` take JUnit XML reports, or folders of them, as the outputs:

    $ cd example
    $ triage label known-issues.txt reports --junit
    NET-12: Connection refused
      login.test_guest (reports/linux.xml, reports/mac.xml)

    Group 1 (2 failures)
      | KeyError: 'region'
      | cart/tax.py:<n>: in rate
      cart.test_tax (reports/linux.xml)
      billing.test_total (reports/linux.xml)

    4 failures: 2 known, 2 unmatched in 1 group

`label` gives a test that failed in several reports one line, with their paths in the order they
were read. If it failed for different reasons, it has a line under each signature or group, with
just the reports that belong there. The titles and the summary count failures, and not lines.
`draft` lists each failure by itself.

A report is UTF-8 XML whose root is `testsuites` or `testsuite`. A file that you name may have any
name. In folders, only names that end in `.xml` are read, and XML with another root is skipped.

A failure is a `testcase` or `testsuite` with a `failure` or `error` directly in it. If several in a
report have the same name, the second ends in ` #2`, and so on. That one shares a line with other
reports' second, as in `cart.pay (a.xml, b.xml) #2`. A failure's output is the `message` and the
text of each `failure` or `error`, then its `system-out`, and then its `system-err`. Escapes and
CDATA are decoded, so write a signature as the test printed it.

**What the surrounding suite printed isn't part of a test's output.** Some runners put all that was
printed in the suite's `system-out` and `system-err`, and a signature from there won't label its
tests. Have the runner record output for each test, or choose text from the failure itself.

The run stops with exit code 2, and prints and adds nothing, if a report is empty, cut short, not
UTF-8 or otherwise malformed, if a named file isn't a report, or if a named folder has none.

Reports are read one at a time, each held whole in memory. One of 200 MB, with 100,000 tests and
1,000 failures, took 1 second and 440 MB. With 40 properties for each test, it took 2 seconds and
1.1 GB.

## Drafting a signature

    $ triage draft known-issues.txt logs --group 1

This opens the group in `$VISUAL` or `$EDITOR`, with suggested signatures and a sample of the output.
Replace `TICKET` with the ticket's name, say `OPS-3`, and save. The line is appended to the file:

    Added OPS-3: OSError: No space left on device:
      logs/export.txt
      logs/upload.txt

    5 failures: 4 known, 1 unmatched in 1 group

Each suggestion is text that every failure in the group has, word for word. Indents and color around
it don't matter, but it stops at a color code inside it.

A signature that occurs in none of the group's failures is refused, and the editor opens again. So
is a line that occurs whole in one of them, like a pasted `KeyError: 'user'`. Put the ticket's name
in front, as in `BUG-4: KeyError: 'user'`, or `NET-12: NET-12: no route` if the output itself names
the ticket. If you give up then, your lines are printed so that you can use them later. A pasted
line isn't recognized if the output has a color code inside it.

If a new signature takes a failure from another ticket, that's shown as `(was NET-12)`. The groups
are numbered from the largest, so their numbers change after an addition. Without `--group` you get
the first.

The exit code is 0 on success, even with unmatched failures, 1 if a draft added nothing, and 2 for a
wrong argument, a broken or missing JUnit report, or a file that can't be read or written.

All the output is held in memory. 900 failures with 750 MB of output and 5,000 signatures took 21
seconds and 2.8 GB. Megabytes of signatures can take up to 4 GB more, and are then searched for in
several passes.

## What's proved and what's tested

The proofs rely on those of the search library, and on a few claims that the libraries assume. They
don't cover running out of memory.

**Labels and groups.** Proved for any signatures and outputs, once they've been read (`run` in
src/triage.stet):
- A failure's signature occurs in its output, none that occurs is longer, and ties go to the
  earliest. A failure is unmatched only if no signature occurs.
- Every unmatched failure is in exactly one group, once, and no labeled failure is in any.
- The members of a group of two or more share a masked line. Every member has each of the group's
  shared lines.
- Unmatched failures with the same masked lines, in any order, are in one group, unless they have
  no such lines at all.
- Take any masked line that no labeled failure has. Of two or more unmatched failures, at most half
  have that line and are alone in their groups. Putting such failures together changes no group of
  two or more (src/outages.stet).
- No input is refused, and none can cause a crash, with the exceptions below.

Only tested: which lines groups form around, and so which failures with different lines end up
together; that choosing those lines can't crash; that the search can't run out of stack; and that a
run ends, and how soon.

**Masking.** Proved, against separate descriptions in src/masking_rules.stet and
src/colors_rules.stet:
- A masked line is a printed line with only numbers, addresses, temporary paths, color codes and
  the blanks around it hidden. Every other byte is kept, in order, and no digit is left. These are
  known by their shape alone (NOTES.md), so text that has the same shape is hidden too.
- A line with a color code anywhere in it is masked just as it is without that code.
- Every printed line that still has a letter once it's masked is among its output's masked lines.
- Two lines that are masked alike have the same letters, in the same order. This leaves out lines
  with a slash, a backslash or an escape code, and the letters that a number or its mask can have:
  a to f, A to F, x, X, T and n.

It isn't proved that every address and temporary path is hidden, and some are missed (NOTES.md). The
usual forms are tested, and so is that an address isn't found inside a word. That color changes no
group, and none of the lines shown for one, is tested on whole nights.

**The listing.** Proved (src/sections.stet, src/listing.stet and `label` in src/main.stet):
- When `label` succeeds, it has printed the listing of what it read, and nothing else. It writes no
  file.
- The listing lists each failure exactly once, under its own ticket and signature or its own group.
- Under one heading, failures share a line exactly if they're from JUnit reports and have the same
  name and the same ` #2` or other number. Its bracket has each one's path, and no others.
- A group shows up to three of its shared lines, and no others.
- No name or output can break a line of the listing in two.

Only tested: finding and reading the outputs, the counts in the titles and the summary, the order of
sections, of the lines in them and of a line's paths, and all that `draft` prints. So is how a line
is shown if it's cut for length, or has a tab or another character that's unsafe to print.

**JUnit reports.** Proved (src/junit.stet, src/junit_rules.stet and src/xml.stet):
- Once a report's XML has been read, it gives one failure for each `testcase` or `testsuite` with a
  `failure` or `error` directly in it, in order, and no others.
- That failure's output is just its own messages, texts, `system-out` and `system-err`, in the order
  given above. A signature occurs in it exactly if it occurs within one of those parts.
- Each of those failures has its own report's path, and no two of them can share a line. So a line
  names no report twice, so long as each report is read once.
- No file can crash the XML reader, and it never puts one element directly in two others.

Only tested: that the XML is decoded rightly and refused if it's malformed, the failures' names and
which number each gets, finding the reports and reading each once, when the run stops, and that
reports get the same labels and groups as files with the same outputs.

**The known issues.** Proved (src/known_issues.stet, src/storage.stet and src/main.stet):
- Every line that isn't blank or a comment is read as an entry, in order. A text is refused exactly
  if one of those lines is malformed.
- The text that `draft` saves begins with the file's text at that moment, unchanged. It reads back
  as the old entries, in their order, followed only by additions, and it has every addition.
- Making that text fails only if the old one is malformed, or another ticket has the signature.
- `draft` adds nothing unless the draft passed its checks.
- No line that it adds occurs whole, byte for byte, in the output of one of the group's failures.
  The same goes for the draft's entries as they were typed (src/drafts.stet).
- The program writes no file but the known issues and the editor's temporary one.

That `draft` adds the lines you saved, all of them and no others, is only tested. So are that it
opens the group you asked for, that a sound draft is accepted, that a signature which another ticket
has is refused, which text is suggested, the editor, that a draft which isn't added is printed, and
that the file survives a crash, a full disk or two drafts at once.

Checked on every draft: each suggestion occurs, exactly as written, in all of the group's failures,
and each new signature occurs in at least one of them.
