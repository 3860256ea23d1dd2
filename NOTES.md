# Notes

## Open questions about the spec
None.

## Rules that must always hold
1. The signature that a failure is labeled with occurs in its output, and a failure in which any signature occurs gets a label.
2. No signature that occurs in the output is longer than the one chosen. Of equally long ones, the one registered earliest wins.
3. Every unmatched failure is in exactly one group, and no labeled failure is in any.
4. The members of a group of two or more all share at least one masked line.
5. Adding a signature never loses, changes or reorders the known issues, even after a crash or when two people add at once.
6. Unmatched failures with the same masked lines, in any order, are in one group, unless they have no such lines.
7. Masking hides only numbers, addresses, temporary paths and color codes.
8. The report lists each failure exactly once, under its own signature or group. With `--junit`, it's one path in a line's bracket.
9. Any signatures and outputs that can be read get a report.
10. Of two or more unmatched failures, at most half are left alone in their groups while sharing a masked line that no labeled failure has. Gathering them parts no failures that were in one group, and changes no label.
11. `draft` never adds a line that is, as a whole, just text from the group's output.
12. With `--junit`, either the run stops, or every failure in the reports is listed exactly once, and nothing else is.
13. A failure in a JUnit report is labeled only by its own output, never by another test's text or by the markup.
14. A night gets the same labels and groups from JUnit reports as from files with the same outputs in the same order.
15. A line names only reports in which its test failed, and none of them twice.
16. Every suggestion occurs, exactly as written, in every failure of its group.
17. Taking the color codes out of the unmatched failures changes no group and no line that's shown for it, so long as they stay unmatched.

## Other rules
- A signature's length is counted in characters (Unicode code points), and not in bytes.
- A signature is one line. Register a two-line stack frame by its more telling line.
- A line of the known issues ends with LF or CR LF, and not with CR alone.
- A ticket's name is any one word, and has no pattern. Blanks around a signature aren't part of it, and its case matters.
- A byte-order mark at the start of any line of the known issues or a draft is ignored.
- A line that begins with `#` is a comment, unless a digit follows, as in `#1234: out of memory`.
- The known issues must exist and be UTF-8. One malformed line, or one output that can't be read, stops the run, so that no report is silently incomplete.
- Folders are read with their subfolders. Hidden files and folders in them, and the known issues' own file, are skipped. A file that's reached by two paths counts once. A link to a file is a failure of its own, and counts once too. But if the link itself has a hard link, as after `cp -al`, naming it in another way counts it again, since it can't be told from its twin.
- The run stops at a link in a folder of outputs if it leads to a folder or out of its own, and at a named link that leads from /tmp to somewhere else.
- Output may be any bytes, and lines that differ in bytes that aren't UTF-8 are different. A color code is ESC `(B`, or ESC `[` with any digits, `;` and `:` and then a letter. It may stand anywhere, even inside another.
- An address is a `0x` number, an IP or MAC address, a UUID or a hash of seven or more hexadecimal digits. Seven letters with no digit, as in "defaced", are a word. Numbers and addresses that are joined by one of `.,:+-/` get a single mask. A name that's also a valid IPv6 address, such as `e2e::add`, is masked.
- An IPv6 address may end in `::`, or have a port and no brackets. One word and `::` are a name if a letter or one of `_{<([~*$` follows, as in `e2e::_setup`. So is an address with no digit and no port, such as `Face::` or `dead:beef::`, unless all its 32 places are written.
- A temporary path is one that goes through a folder named tmp or temp, /var/folders or /dev/shm. So `src/temp/parser.py` and a URL with `/temp/` are hidden, while GitHub's `_temp` and a `$TMPDIR` of another name aren't. It ends at a blank, a control character, a quote, a bracket or one of `,;:=|`. The `\n`, `\r` and `\t` of quoted text end it too, unless a single backslash comes before the temporary folder, as on Windows. The `\\n` of text that's quoted twice doesn't. Letters such as é or ж are only part of it between the temporary folder and the last slash, and Chinese, Japanese and punctuation outside ASCII never are, so that words which touch a path aren't hidden.
- A line with no letters outside its masks is never shared, so a failure that printed nothing is a group of its own. Any character outside ASCII counts as a letter here.
- Counts have commas between their thousands. A group's own number and a ` #2` have none.
- A report shows at most three of a group's shared lines, each cut at 200 bytes, with control characters and bytes that aren't UTF-8 replaced. Those are replaced in file names too, so two names may look alike.
- A suggestion is text that every failure in the group has in a shared line, however it's indented or padded. It stops where one of them has a color code, unless that failure also prints it without.
- A draft may add several signatures. `TICKET` can't be a ticket's name, and one signature can't be given to two tickets. If the same mistake is saved twice, the draft is given up.
- A drafted line is saved with one space after its colon. It's refused if the group's output has it either way, as typed or as saved. Lines that are already in the known issues aren't checked for that.
- An addition replaces the known issues' file with a new one, so a hard link to it keeps the old text.
- A signature that another ticket already has isn't added. If a draft is given up or can't be added, the lines that were last saved are printed so that they aren't lost.

### JUnit reports
- A report must be well-formed XML, except that its text and attributes may hold control characters. A fault in a test that passed stops the run too. So does an entity such as `&name;`, even if the DOCTYPE declares it.
- A report's bytes must be UTF-8, whatever encoding it declares. What its XML declaration and DOCTYPE say isn't checked.
- A file in a folder is skipped once its root's name has been read, whatever follows and even if it isn't UTF-8. One that breaks or ends before that stops the run.
- Names are compared as they're written, so `r.XML` isn't looked for, and `ns:testsuite` is another root.
- Tabs and line ends are kept as they're written, even in a `message`, where XML would make them spaces.
- An element's text is what's directly in it. An element inside a `failure`, `error`, `system-out` or `system-err` adds nothing to it.
- A part of the output that's empty adds no line.
- ` #2` counts a report's failures, whatever their labels, and not tests that passed. Names are compared before their control characters are replaced, within a report and between reports.
- `label` gives failures one line if they have the same name and the same ` #2` or other number, and are under the same heading. So a test that fails for different reasons has a line under each (rule 8), even for two signatures of one ticket.
- A shared line stands where its first failure would. It has all its reports' paths, in the order they're read. A comma or a bracket in a path isn't escaped.
- A report that's reached by two paths counts once, but counts for each named folder that has it. A link to a report is a report of its own, and counts once too.
- A link that leads to a folder or out of its own stops the run even if its name doesn't end in `.xml`, since there may be reports behind it.
- The known issues' own file is skipped in a folder. If it's named as an output, it stops the run like any file that isn't a report.
