# Notes

## Rules that must always hold
1. A failure in which any signature occurs is labeled, with the longest one that occurs. Of equally long ones, the one registered earliest wins.
2. Unless the run stops, `label` lists every failure exactly once, and nothing else: under its signature if it has one, and otherwise in one group. With `--junit`, a failure is one path in the bracket after its own test's name.
3. Any signatures and outputs that can be read get an answer.
4. The members of a group of two or more all share at least one masked line.
5. Unmatched failures with the same masked lines, in any order, are in one group, unless they have no such lines.
6. Of two or more unmatched failures, at most half are left alone in their groups while sharing a masked line that no labeled failure has. Gathering them parts no failures that were in one group, and changes no label.
7. Masking hides only numbers, addresses, temporary paths and color codes.
8. Taking the color codes out of the unmatched failures changes no group and no line that's shown for it, so long as they stay unmatched.
9. A failure in a JUnit report is labeled only by its own output, never by another test's text or by the markup.
10. A night gets the same labels and groups from JUnit reports as from files with the same outputs in the same order.
11. Every suggestion occurs, exactly as written, in every failure of its group.
12. `draft` never adds a line that is, as a whole, just text from the group's output.
13. Adding a signature never loses, changes or reorders the known issues, even after a crash or when two people add at once.

## Other rules

### The known issues
- The file must exist and be UTF-8. One malformed line stops the run.
- A line ends with LF or CR LF, and not with CR alone. A byte-order mark at the start of any line is ignored, in a draft too.
- A line that begins with `#` is a comment, unless a digit follows, as in `#1234: out of memory`.
- A ticket's name is any one word, and has no pattern.
- A signature is one line, so register a two-line stack frame by its more telling line. Blanks around it aren't part of it, and its case matters. Its length is counted in characters (Unicode code points), and not in bytes.

### Finding the files
- Folders are read with their subfolders, apart from hidden files and folders. One file that can't be read stops the run, so that no answer is silently incomplete.
- The known issues' own file is skipped. But if it's named as a JUnit report, it stops the run like any file that isn't one.
- A file that's reached by several paths counts once. A report still counts as a report in each named folder that has it.

### Links
- A link to a file is a failure of its own, or with `--junit` a report of its own. Like any file, it counts once however it's reached.
- Two links may be hard links to each other, as after `cp -al`. With `--junit`, they're one report if they lead to the same file. Without it they're two failures, and naming one of them in another way counts it again, since it can't be told from its twin.
- A link in a folder stops the run if it leads to a folder or out of its own. With `--junit` that holds even if its name doesn't end in `.xml`, since there may be reports behind it. A named link stops the run if it leads from /tmp to somewhere else.
- An addition replaces the known issues' file with a new one, so a hard link to it keeps the old text.

### Masking
- Output may be any bytes, and lines that differ in bytes that aren't UTF-8 are different.
- A color code is ESC `(B`, or ESC `[` with any digits, `;` and `:` and then a letter. It may stand anywhere, even inside another.
- An address is a `0x` number, an IP or MAC address, a UUID or a hash of seven or more hexadecimal digits. Seven letters with no digit, as in "defaced", are a word. Numbers and addresses that are joined by one of `.,:+-/` get a single mask.
- An IPv6 address may end in `::`, or have a port and no brackets. A name that's also a valid address, such as `e2e::add`, is masked. One word and `::` are a name if a letter or one of `_{<([~*$` follows, as in `e2e::_setup`. So is an address with no digit and no port, such as `Face::` or `dead:beef::`, unless all its 32 places are written.
- A temporary path is one that goes through a folder named tmp or temp, /var/folders or /dev/shm. So `src/temp/parser.py` and a URL with `/temp/` are hidden, while GitHub's `_temp` and a `$TMPDIR` of another name aren't.
- A temporary path ends at a blank, a control character, a quote, a bracket or one of `,;:=|`. The `\n`, `\r` and `\t` of quoted text end it too, unless a single backslash comes before the temporary folder, as on Windows. The `\\n` of text that's quoted twice doesn't. Letters such as é or ж are only part of it between the temporary folder and the last slash, and Chinese, Japanese and punctuation outside ASCII never are, so that words which touch a path aren't hidden.
- A line with no letters outside its masks is never shared, so a failure that printed nothing is a group of its own. Any character outside ASCII counts as a letter here.

### Groups
- An error message such as `KeyError: 'user'` is taken for a banner only on the evidence of tickets, and of groups that formed around another such message.
- An outage's error can look like a banner. So if more than half of the unmatched failures are left alone and have one masked line that no labeled failure has, they become one group, whatever the line says (rule 6). If several lines would do, one is chosen as for any other group.

### What's printed
- Counts have commas between their thousands. A group's own number and a ` #2` have none.
- A group shows at most three of its shared lines, each cut at 200 bytes, with control characters and bytes that aren't UTF-8 replaced. Those are replaced in names too, so two names may look alike.
- With `--junit`, `label` gives failures one line if they have the same name and the same ` #2` or other number, and are under the same heading. Two signatures of one ticket are two headings. The line stands where its first failure would, as in `cart.pay (a.xml, b.xml) #2`. Its paths are in the order they were read, and a comma or a bracket in one isn't escaped. `draft` lists each failure by itself.
- ` #2` counts a report's failures, whatever their labels, and not tests that passed. Names are compared before their control characters are replaced, within a report and between reports.

### Drafts
- A suggestion comes from one of the group's shared lines, however it's indented or padded. It stops where a failure has a color code, unless that failure also prints the text without.
- A draft may add several signatures. `TICKET` can't be a ticket's name, and one signature can't be given to two tickets, whether in the draft or in the known issues.
- A drafted line is saved with one space after its colon. It's refused if the group's output has it either way, as typed or as saved. So if the output itself names the ticket, write `NET-12: NET-12: no route`. Lines that are already in the known issues aren't checked.
- If the same mistake is saved twice, the draft is given up. A sound draft that can't be added has its lines printed too, so that they aren't lost.

### JUnit reports
- A report must be well-formed XML, except that its text and attributes may hold control characters. A fault in a test that passed stops the run too. So does an entity such as `&name;`, even if the DOCTYPE declares it.
- A report's bytes must be UTF-8, whatever encoding it declares. What its XML declaration and DOCTYPE say isn't checked.
- A file in a folder is skipped once its root's name has been read, whatever follows and even if it isn't UTF-8. One that breaks or ends before that stops the run.
- Names are compared as they're written, so `r.XML` isn't looked for, and `ns:testsuite` is another root.
- An element's text is what's directly in it. An element inside a `failure`, `error`, `system-out` or `system-err` adds nothing to it, and a part of the output that's empty adds no line.
- Tabs and line ends are kept as they're written, even in a `message`, where XML would make them spaces.
