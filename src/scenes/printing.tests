// How names, lines and counts are printed.
import server/scenarios { run_command, write_file }
import ../main { with_tool }
import ./group_helpers { expect_groups, write_outputs }
import ./junit_helpers { failed_test, write_report }

test "a file's name can't add a line to the listing" with scenarios {
  with_tool(() => {
    write_file("new/a\n\nDB-2: b", "refused")
    expect run_command("label known new").stdout
      == "NET-1: refused\n  new/a\u{fffd}\u{fffd}DB-2: b\n\n1 failure: 1 known, 0 unmatched\n"
  })
}

test "a test's name can't add a line to the listing" with scenarios {
  with_tool(() => {
    write_file("r.xml", "<testsuite name='a&#10;DB-2: &#27;b'><error>refused</error></testsuite>")
    expect run_command("label known r.xml --junit").stdout
      == "NET-1: refused\n  a\u{fffd}DB-2: \u{fffd}b (r.xml)\n\n1 failure: 1 known, 0 unmatched\n"
  })
}

test "output can't drive the terminal or flood it" with scenarios {
  with_tool(() => {
    write_file("new/a", concat(["title\u{1b}]x\u{7}", [0xff], "\n", "z".repeat(999)]))
    expect run_command("label known new").stdout.lines()[1..3]
      == ["  | title\u{fffd}]x\u{fffd}\u{fffd}", "  | {"z".repeat(200)}…"]
  })
}

test "every count has its commas, and a group's number has none" with scenarios {
  with_tool([:replace("TICKET", "IO-3")], () => {
    // A failure that printed nothing is a group of its own.
    silent = List.filled(1001, failed_test("silent", ""))
    write_report("a.xml", List.filled(1000, failed_test("known", "refused")) + silent)
    expect run_command("label known a.xml --junit").stdout.ends_with("""
      Group 1001 (1 failure)
        silent (a.xml) #1001

      2,001 failures: 1,000 known, 1,001 unmatched in 1,001 groups

      """)

    write_report("b.xml", [failed_test("new", "disk full")])
    expect run_command("draft known b.xml a.xml --junit").stdout
      .ends_with("\n2,002 failures: 1,001 known, 1,001 unmatched in 1,001 groups\n")
  })
}

test "a group shows three lines, with a tab as a space and a lone CR as a line end" with scenarios {
  with_tool(() => {
    write_outputs(["{"z".repeat(250)}\nbell\u{7}here\ttab\nhalf\rdone"])
    expect_groups(
      [(["{"z".repeat(200)}…", "bell\u{fffd}here tab", "half"], "a")],
      "1 failure: 0 known, 1 unmatched in 1 group",
    )
  })
}
