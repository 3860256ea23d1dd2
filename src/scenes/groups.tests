// Which unmatched failures are grouped, and the lines that are shown for them.
import server/scenarios { run_command, write_file }
import ../main { with_tool }
import ./group_helpers { expect_groups, write_outputs }

test "groups the other failures, and shows each group's most telling lines" with scenarios {
  with_tool(() => {
    write_file("new/a", "run 1\nsetup\nOSError: /tmp/x1/db is locked\nonly a\nFAILED in 2s\n")
    write_file("new/b", "run 2\nsegfault at 0x7f00\nFAILED in 1s\n")
    write_file("new/c", "run 3\nsetup\nOSError: /tmp/yz/db is locked\nFAILED in 30s\n")
    write_file("new/d", "")
    expect run_command("label known logs/db new").stdout == """
      DB-2: connection refused
        logs/db

      Group 1 (2 failures)
        | OSError: <tmp> is locked
        | setup
        | FAILED in <n>s
        new/a
        new/c

      Group 2 (1 failure)
        | segfault at <n>
        | FAILED in <n>s
        | run <n>
        new/b

      Group 3 (1 failure)
        new/d

      5 failures: 1 known, 4 unmatched in 3 groups

      """
  })
}

test "failures with the same lines in another order are one group" with scenarios {
  with_tool(() => {
    write_file("known", "A-1: alpha\nB-2: beta\n")
    write_file("new/a", "alpha\nstart\nend\n")
    write_file("new/b", "beta\nstart\nend\n")
    write_file("new/c", "start\nend\n")
    write_file("new/d", "end\nstart\n")
    expect run_command("label known new").stdout.ends_with("""
      Group 1 (2 failures)
        | start
        | end
        new/c
        new/d

      4 failures: 2 known, 2 unmatched in 1 group

      """)
  })
}

test "color inside a path or an address doesn't part failures" with scenarios {
  with_tool(() => {
    write_file("known", "")
    write_outputs([
      "cannot open \u{1b}[35m/tmp/\u{1b}[0m\u{1b}[95mkqzv.txt\u{1b}[0m",
      "cannot open \u{1b}[35m/tmp/\u{1b}[0m\u{1b}[95mwmhr.txt\u{1b}[0m",
      "cannot open /t\u{1b}[1mmp/zz\u{1b}[0m/y.txt",
      "refused by \u{1b}[35m10.0.0.1\u{1b}[0m:5432",
      "refused by 10.0.0.1:5432",
    ])
    expect_groups(
      [(["cannot open <tmp>"], "a b c"), (["refused by <n>"], "d e")],
      "5 failures: 0 known, 5 unmatched in 2 groups",
    )
  })
}

test "a code with colons, and the one that tput ends a color with, are color too" with scenarios {
  with_tool(() => {
    write_outputs([
      "\u{1b}[31mdisk full\n\u{1b}(B\u{1b}[m",
      "\u{1b}[31mlost the lock\n\u{1b}(B\u{1b}[m",
      "\u{1b}[38:5:196mdisk full\u{1b}[m",
      "\u{1b}[1mdisk\u{1b}(B\u{1b}[m full",
      "call f(B) lost the lock",
    ])
    expect_groups(
      [(["disk full"], "a c d"), (["lost the lock"], "b"), (["call f(B) lost the lock"], "e")],
      "5 failures: 0 known, 5 unmatched in 3 groups",
    )
  })
}

test "networks whose addresses end in :: are one group" with scenarios {
  with_tool(() => {
    write_file("known", "")
    write_outputs([
      "no route to 2001:db8:a::/48",
      "no route to 2001:db8:b::/48",
      "no route to fe80::",
      "no route to fd00::",
      "lost [fd00::]:80 again",
      "lost [fd00::1]:443 again",
    ])
    expect_groups(
      [(["no route to <n>"], "a b c d"), (["lost [<n>]:<n> again"], "e f")],
      "6 failures: 0 known, 6 unmatched in 2 groups",
    )
  })
}

test "addresses with a port and no brackets are one group" with scenarios {
  with_tool(() => {
    write_outputs([
      "connect ETIMEDOUT fd12:3456:789a:1b2c:3d4e:5f60:7a8b:9c0d:5432",
      "connect ETIMEDOUT fd12:3456:789a:1b2c:3d4e:5f60:7a8b:9c:5432",
      "connect ETIMEDOUT 2a05:d014:9da:8c10:306e:3e07:a16f:a552:5432",
      "connect ETIMEDOUT 2a05:d014:9da:8c10:306e:3e07:a16f:52:50051",
      "connect ETIMEDOUT 10.0.0.1:80",
    ])
    expect_groups(
      [(["connect ETIMEDOUT <n>"], "a b c d e")],
      "5 failures: 0 known, 5 unmatched in 1 group",
    )
  })
}

test "names with :: in them aren't addresses" with scenarios {
  with_tool(() => {
    write_outputs([
      "e2e::login hung", "b2::upload hung", "c2::upload hung", "in Face:: here", "in add:: here",
    ])
    expect_groups(
      [
        (["e<n>e::login hung"], "a"),
        (["b<n>::upload hung"], "b"),
        (["c<n>::upload hung"], "c"),
        (["in Face:: here"], "d"),
        (["in add:: here"], "e"),
      ],
      "5 failures: 0 known, 5 unmatched in 5 groups",
    )
  })
}

test "different kinds of address are masked alike, and lines with no letters group nothing"
    with scenarios {
  with_tool(() => {
    write_file("known", "")
    write_outputs([
      `job 550e8400-e29b-41d4-a716-446655440000 at 1f3a9c2e lost C:\Users\ci\Temp\qw.txt`,
      `job 0a:1b:2c:3d:4e:5f at 0x7f00 lost C:\Windows\Temp\zz.txt`,
      "=====\n12:00:01",
      "=====\n12:00:01",
      "defaced /etc/tmpfiles.d/a",
    ])
    expect_groups(
      [
        (["job <n> at <n> lost C:<tmp>"], "a b"),
        ([], "c"),
        ([], "d"),
        (["defaced /etc/tmpfiles.d/a"], "e"),
      ],
      "5 failures: 0 known, 5 unmatched in 4 groups",
    )
  })
}
