// How the known issues are read, and which of them labels a failure.
import server/scenarios { CommandResult, run_command, write_file }
import ../main { with_tool }
import ./group_helpers { expect_groups, write_outputs }

test "labels each file in a folder" with scenarios {
  with_tool(() => {
    expect run_command("label known logs") == CommandResult {
      stdout: """
        NET-1: refused
          logs/net/ssh

        DB-2: connection refused
          logs/db

        NET-1: no route
          logs/net/ping

        3 failures: 3 known, 0 unmatched

        """,
    }
  })
}

test "a signature doesn't match through color, though a group does" with scenarios {
  with_tool(() => {
    write_file("known", "NET-1: refused by 10.0.0.1:5432\n")
    write_outputs([
      "refused by 10.0.0.1:5432",
      "refused by \u{1b}[35m10.0.0.1\u{1b}[0m:5432",
      "\u{1b}[38:5:196mrefused by 10.0.0.1:5432\u{1b}(B\u{1b}[m",
      "refused by 10.0.0.2:80",
    ])
    expect_groups(
      [(["refused by <n>"], "b d")],
      "4 failures: 2 known, 2 unmatched in 1 group",
      labeled: "NET-1: refused by 10.0.0.1:5432\n  new/a\n  new/c\n\n",
    )
  })
}

test "a known issue is read as it stands, even if it's just a failure's output" with scenarios {
  with_tool(() => {
    write_file("known", "KeyError: 'user'\n")
    write_file("new/a", "KeyError: 'user'\n")
    expect run_command("label known new").stdout
      == "KeyError: 'user'\n  new/a\n\n1 failure: 1 known, 0 unmatched\n"
  })
}
