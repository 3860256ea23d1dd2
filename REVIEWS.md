# Reviews

The five bugs below have been fixed. The owner has settled the questions as the program answered
them, except that a link which is reached by two paths now counts once.

## 2027-01-07, at 7e34d7b

I tried the built program on:
- 3,000 random nights of odd bytes, through `label` and `draft`. The labels agreed with a plain
  model, each accepted suggestion labeled its whole group, and nothing panicked.
- The edges of masking, lines of 4 MB, and long lines together with long logs.
- A JUnit report cut at every byte, one inside another's output, one nested a million deep, odd
  escapes and DOCTYPEs, and nights on several platforms.
- Links, pipes and paths given twice. Eight drafts at once, editors that fail or replace their file,
  and known issues that are removed during a draft. No known issue was lost.

### Bugs
Each example runs `triage label none FOLDER`, where `none` is an empty file. `\e` is the escape byte.

**1. A long shared line in long logs takes minutes.** Here 100 tests log 10,000 lines each, and then
print the same 1 MB reply from a server:

    import itertools, os
    os.makedirs("slow")
    words = itertools.product("ghijkmpqrs", repeat=4)
    log = "".join("DEBUG loaded %s\n" % "".join(w) for w in words)
    reply = "unexpected response: [" + '{"user":"someone","error":null},' * 32000 + "]\n"
    for i in range(100): open(f"slow/{i}.txt", "w").write(log + reply)
    open("slow/other.txt", "w").write("Segmentation fault\n")

These 115 MB should take seconds, as README.md gives 21 seconds for 750 MB. They took **96 seconds**,
though the answer was right. With `Error: ` in front of the reply, the same night took 3 seconds. The
time grows with the reply's size, and with the number of failures.

**2. Color changes the groups.** NOTES.md says "Color codes are ignored in grouping", so each pair of
outputs below should be grouped as it is without its color.

| One output | The other | Right | Got |
|-|-|-|-|
| `cannot open \e[35m/tmp/\e[0m\e[95mkqzv.txt\e[0m` | the same with `wmhr.txt` | 1 group, `cannot open <tmp>` | 2 groups, `cannot open <tmp>kqzv.txt` and `…<tmp>wmhr.txt` |
| `refused by \e[35m10.0.0.1\e[0m:5432` | `refused by 10.0.0.1:5432` | 1 group | 2 groups, `refused by <n>:<n>` and `refused by <n>` |
| `\e[31mdisk full`, then a line `\e(B\e[m` | `\e[31mlost the lock`, then a line `\e(B\e[m` | 2 groups | 1 group, which shares `�(B` |
| `\e[38:5:196mdisk full\e[m` | `disk full` | 1 group | 2 groups, one with `�[<n>mdisk full` |

The first row is just how Python's `rich` prints that path. `\e(B\e[m` is what `tput sgr0` prints for
xterm-256color, to end a color. README.md warns that signatures miss through color, but not that
groups do.

**3. An IPv6 address that ends in `::` isn't masked.** That's how networks are usually written.
Take the outputs `no route to 2001:db8:a::/48` and `no route to 2001:db8:b::/48`. SPEC.md masks
addresses, so they should be one group, `no route to <n>`, as they are with `::1/48`. They were two
groups, `no route to <n>:db<n>:a::/<n>` and `no route to <n>:db<n>:b::/<n>`. `fe80::` and `fd00::`
are parted too.

### For the owner to decide
README.md or NOTES.md allows each of these. I saw each, and it could hurt a user. The worst is first.

1. **Should one outage stay one group on several platforms?** 400 tests each fail with
   `ConnectionError: db is down` and a line with their own name, such as `in test_ggg`. One report
   gives 1 group. Three equal reports give **400 groups** of three, and `draft` suggests
   `in test_ggg` ahead of the error. README.md says only that an outage can be split over "several".
2. **Should a report that's passed over be mentioned?** A folder has one passing report, and failures
   in `C.XML`, under the root `ns:testsuite`, and in an `error` directly in `testsuites`. It gives
   `0 failures` and exit code 0, so a broken night looks good. Without `--junit`, so does an empty
   folder, or one with only hidden outputs.
3. **Should a pasted line be refused if the output has it in color?** For the output
   `\e[31mKeyError\e[0m: 'user'`, the pasted `KeyError: 'user'` is added. That makes a ticket called
   KeyError, which takes any failure that prints `'user'`.
4. **Should a banner alone make a group?** A `KeyError` and an `OSError` that share only
   `Traceback (most recent call last):` are one group. The report shows that line and neither error.
5. **Should these lines of the known issues draw a warning?** A file whose lines end in CR alone is
   read as one signature, which labels nothing. And `1234: boom`, commented out as `#1234: boom`,
   still labels failures.
6. **Should a link count as a failure of its own?** `latest.xml`, a link to `linux.xml` beside it,
   doubles that report's failures, and looks like a second platform. Without `--junit`,
   `logs ./logs` counts each link twice (the open question in NOTES.md).
7. **Should a test that fails silently get one line?** With an empty `failure` in three reports, it
   gets three groups and three lines. The same goes for a `failure` whose text is all in elements
   inside it.
8. **Should a report that's saved among the outputs be skipped?** After
   `triage label known logs > logs/report.txt`, the next run counts that file as a known failure,
   since it quotes the signatures.

## 2027-01-07, at 72f45d0

The code is as it was for the review above, so its bugs still stand. I looked elsewhere, and tried:
- What `draft` suggests and shows, and real output and reports from Node's test runner.
- Fifteen kinds of random number and address, each in 25 surroundings.
- vim and ed on a terminal, with Ctrl-C and `:cq`. Drafts saved in Latin-1 or UTF-16, and known
  issues that are a pipe, or whose link or folder is swapped during a draft.
- 200 drafts killed at random moments. The known issues were always the old ones or the new ones.
- File names that aren't UTF-8, folders 600 deep, a full standard output, and odd values of `TMPDIR`.
- 50,000 files, 20,000 arguments, 50,000 signatures, 300,000 JUnit failures, and `draft` on 120 MB of
  long lines or 100 MB of binary output. None of these took over 14 seconds.

I saw no wrong label, panic or lost known issue.

### Bugs

**1. `draft` doesn't suggest a group's error if it's indented differently, and offers the runner's
footer.** The known issues are `NET-1: no route`, and the outputs are:

    printf 'Error: db is down\nTest run finished with failures\n' > logs/a
    printf '    Error: db is down\nTest run finished with failures\n' > logs/b
    printf 'Error: no route\nTest run finished with failures\n' > logs/c

`label` groups a and b, and shows `Error: db is down` first. Both have that text word for word, so
`draft` should suggest it, as it does without the indent. Its only suggestion was
`Test run finished with failures`. Accepting that **took logs/c from NET-1**, and it will label any
later failure that has the footer and no longer signature.

Runners indent a test by its depth. With `node --test --test-reporter=tap`, take a top-level test and
one inside `describe` that both throw `db is down`. They're grouped under `error: 'db is down'`, but
the only suggestions were `# fail 1` and `TAP version 13`.

With no footer, the draft wrongly says "There's no text to suggest." It says so too if one of the
lines has trailing blanks, or if just one is in color.

**2. Some IPv6 addresses are only partly masked when a port follows.** Node writes them so, without
brackets:

    connect ETIMEDOUT fd12:3456:789a:1b2c:3d4e:5f60:7a8b:9c0d:5432
    connect ETIMEDOUT fd12:3456:789a:1b2c:3d4e:5f60:7a8b:9c:5432

SPEC.md masks addresses and numbers, so these should be one group, as they are without the port.
They were two, `connect ETIMEDOUT <n>` and `connect ETIMEDOUT fd<n>`. Of 200 such failures with
random addresses in one network, 140 were in one group and 60 in the other. Addresses that begin
with `2a05:` are parted too. These don't end in `::`, as those in the last review did.

### For the owner to decide
I saw each of these, and it could hurt a user, but it may be meant. The worst is first.

1. **Should `draft` warn before it adds a signature that labels failures outside the group?** For the
   group of `KeyError: 5` and `KeyError: 6`, it suggests `KeyError:`. Accepting that also labels
   another group's `KeyError: 'user'`. That's listed only after the file is changed, and with no mark.
2. **Should a suggestion hold the night's date?** For `ERROR 2027-01-07 03:00:01 db down`, and the
   same at `03:10:22`, it's `ERROR 2027-01-07`. That fits any error of that night, and none after it.
3. **Should a runner's stack frames make a group?** In a Node report, four tests with four different
   errors became two groups of two, under lines such as
   `at Test.start (node:internal/test_runner/test:<n>)`. None of the errors was shown.
4. **Should a test that's both `skipped` and failed count?** Node reports a failing `todo` test that
   way, and its run passes. `label --junit` lists the test as a failure, as README.md's rule says.
5. **Should a number's width part failures?** `[ 9%] disk full` and `[10%] disk full` are two groups.
   So are `wrote 512B` and `wrote 1048576B`, where the second is masked as a hash.
6. **Should the draft's sample end a line at a lone CR, as grouping does?** After a progress bar of
   100 steps and then `\rError: disk full`, "The end of" the output shows just the bar's first 200 bytes.
7. **Should `TMPDIR` matter to `label`?** If it's the working folder, known issues that are a link from
   there to a shared folder stop the run with "access is denied". NOTES.md says that only of /tmp.
