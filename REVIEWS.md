# Reviews

## 2027-01-07, at 7e34d7b

I tried the built program on:
- 3,000 random nights of odd bytes, through `label` and `draft`. The labels agreed with a plain
  model, each accepted suggestion labeled its whole group, and nothing panicked.
- The edges of masking, lines of 4 MB, and long lines together with long logs.
- A JUnit report cut at every byte, one inside another's output, one nested a million deep, odd
  escapes and DOCTYPEs, and nights on several platforms.
- Links, pipes and paths given twice. Eight drafts at once, editors that fail or replace their file,
  and known issues that are removed during a draft. No known issue was lost.

### Bugs
Each example runs `triage label none FOLDER`, where `none` is an empty file. `\e` is the escape byte.

**1. A long shared line in long logs takes minutes.** Here 100 tests log 10,000 lines each, and then
print the same 1 MB reply from a server:

    import itertools, os
    os.makedirs("slow")
    words = itertools.product("ghijkmpqrs", repeat=4)
    log = "".join("DEBUG loaded %s\n" % "".join(w) for w in words)
    reply = "unexpected response: [" + '{"user":"someone","error":null},' * 32000 + "]\n"
    for i in range(100): open(f"slow/{i}.txt", "w").write(log + reply)
    open("slow/other.txt", "w").write("Segmentation fault\n")

These 115 MB should take seconds, as README.md gives 21 seconds for 750 MB. They took **96 seconds**,
though the answer was right. With `Error: ` in front of the reply, the same night took 3 seconds. The
time grows with the reply's size, and with the number of failures.

**2. Color changes the groups.** NOTES.md says "Color codes are ignored in grouping", so each pair of
outputs below should be grouped as it is without its color.

| One output | The other | Right | Got |
|-|-|-|-|
| `cannot open \e[35m/tmp/\e[0m\e[95mkqzv.txt\e[0m` | the same with `wmhr.txt` | 1 group, `cannot open <tmp>` | 2 groups, `cannot open <tmp>kqzv.txt` and `…<tmp>wmhr.txt` |
| `refused by \e[35m10.0.0.1\e[0m:5432` | `refused by 10.0.0.1:5432` | 1 group | 2 groups, `refused by <n>:<n>` and `refused by <n>` |
| `\e[31mdisk full`, then a line `\e(B\e[m` | `\e[31mlost the lock`, then a line `\e(B\e[m` | 2 groups | 1 group, which shares `�(B` |
| `\e[38:5:196mdisk full\e[m` | `disk full` | 1 group | 2 groups, one with `�[<n>mdisk full` |

The first row is just how Python's `rich` prints that path. `\e(B\e[m` is what `tput sgr0` prints for
xterm-256color, to end a color. README.md warns that signatures miss through color, but not that
groups do.

**3. An IPv6 address that ends in `::` isn't masked.** That's how networks are usually written.
Take the outputs `no route to 2001:db8:a::/48` and `no route to 2001:db8:b::/48`. SPEC.md masks
addresses, so they should be one group, `no route to <n>`, as they are with `::1/48`. They were two
groups, `no route to <n>:db<n>:a::/<n>` and `no route to <n>:db<n>:b::/<n>`. `fe80::` and `fd00::`
are parted too.

### For the owner to decide
README.md or NOTES.md allows each of these. I saw each, and it could hurt a user. The worst is first.

1. **Should one outage stay one group on several platforms?** 400 tests each fail with
   `ConnectionError: db is down` and a line with their own name, such as `in test_ggg`. One report
   gives 1 group. Three equal reports give **400 groups** of three, and `draft` suggests
   `in test_ggg` ahead of the error. README.md says only that an outage can be split over "several".
2. **Should a report that's passed over be mentioned?** A folder has one passing report, and failures
   in `C.XML`, under the root `ns:testsuite`, and in an `error` directly in `testsuites`. It gives
   `0 failures` and exit code 0, so a broken night looks good. Without `--junit`, so does an empty
   folder, or one with only hidden outputs.
3. **Should a pasted line be refused if the output has it in color?** For the output
   `\e[31mKeyError\e[0m: 'user'`, the pasted `KeyError: 'user'` is added. That makes a ticket called
   KeyError, which takes any failure that prints `'user'`.
4. **Should a banner alone make a group?** A `KeyError` and an `OSError` that share only
   `Traceback (most recent call last):` are one group. The report shows that line and neither error.
5. **Should these lines of the known issues draw a warning?** A file whose lines end in CR alone is
   read as one signature, which labels nothing. And `1234: boom`, commented out as `#1234: boom`,
   still labels failures.
6. **Should a link count as a failure of its own?** `latest.xml`, a link to `linux.xml` beside it,
   doubles that report's failures, and looks like a second platform. Without `--junit`,
   `logs ./logs` counts each link twice (the open question in NOTES.md).
7. **Should a test that fails silently get one line?** With an empty `failure` in three reports, it
   gets three groups and three lines. The same goes for a `failure` whose text is all in elements
   inside it.
8. **Should a report that's saved among the outputs be skipped?** After
   `triage label known logs > logs/report.txt`, the next run counts that file as a known failure,
   since it quotes the signatures.
