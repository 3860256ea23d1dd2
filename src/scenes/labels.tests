// How the known issues are read, and which of them labels a failure.
import server/scenarios { CommandResult, run_command, write_file }
import ../main { refusal, with_tool }
import ./group_helpers { expect_groups, write_outputs }

test "labels each file in a folder" with scenarios {
  with_tool(() => {
    expect run_command("label known logs") == CommandResult {
      stdout: """
        NET-1: refused
          logs/net/ssh

        DB-2: connection refused
          logs/db

        NET-1: no route
          logs/net/ping

        3 failures: 3 known, 0 unmatched

        """,
    }
  })
}

test "a signature doesn't match through color, though a group does" with scenarios {
  with_tool(() => {
    write_file("known", "NET-1: refused by 10.0.0.1:5432\n")
    write_outputs([
      "refused by 10.0.0.1:5432",
      "refused by \u{1b}[35m10.0.0.1\u{1b}[0m:5432",
      "\u{1b}[38:5:196mrefused by 10.0.0.1:5432\u{1b}(B\u{1b}[m",
      "refused by 10.0.0.2:80",
    ])
    expect_groups(
      [(["refused by <n>"], "b d")],
      "4 failures: 2 known, 2 unmatched in 1 group",
      labeled: "NET-1: refused by 10.0.0.1:5432\n  new/a\n  new/c\n\n",
    )
  })
}

test "a known issue is read as it stands, even if it's just a failure's output" with scenarios {
  with_tool(() => {
    write_file("known", "KeyError: 'user'\n")
    write_file("new/a", "KeyError: 'user'\n")
    expect run_command("label known new").stdout
      == "KeyError: 'user'\n  new/a\n\n1 failure: 1 known, 0 unmatched\n"
  })
}

test "the signature with the most characters wins, then the earliest, and case matters"
    with scenarios {
  with_tool(() => {
    write_file("known", "A-1: timeout\nB-2: timeout in setup\nC-3: ééé\nD-4: abcd\nE-5: wxyz\n")
    write_outputs(["a timeout in setup", "timeout in teardown", "ééé wxyz abcd", "ééé", "TIMEOUT"])
    expect_groups([(["TIMEOUT"], "e")], "5 failures: 4 known, 1 unmatched in 1 group", labeled: """
      A-1: timeout
        new/b

      B-2: timeout in setup
        new/a

      C-3: ééé
        new/d

      D-4: abcd
        new/c


      """)
  })
}

test "the known issues may have comments, blanks, CR LF and a byte-order mark" with scenarios {
  with_tool(() => {
    write_file(
      "known",
      "\u{feff}# Known issues\r\n\r\n#1234: out of memory\r\n  NET-1:\t no route  \r\n#old: refused\r\n",
    )
    write_outputs(["out of memory", "no route to db", "refused"])
    expect_groups(
      [(["refused"], "c")],
      "3 failures: 2 known, 1 unmatched in 1 group",
      labeled: "#1234: out of memory\n  new/a\n\nNET-1: no route\n  new/b\n\n",
    )
  })
}

test "a malformed line stops the run, and blank lines count toward its number" with scenarios {
  with_tool(() => {
    write_file("known", "A-1: refused\n\nno ticket here\n")
    expect run_command("label known logs") == refusal(2, "known:3: expected TICKET: signature")
  })
}
