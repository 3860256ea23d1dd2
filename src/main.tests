// These tests run the real main on a simulated machine.
import server/scenarios { CommandResult, run_command, write_file }

const known_file = "# Known issues\nNET-1: refused\nDB-2: connection refused\nNET-1: no route\n"

fn with_tool(scene: fn()) {
  scenarios.run(
    main,
    autostart: false,
    files: [
      ("known", known_file),
      ("logs/db", "db: connection refused\n"),
      ("logs/net/ping", "no route to host\n"),
      ("logs/net/ssh", "key refused\n"),
    ],
    scene,
  )
}

fn refusal(exit_code: Int, message: Str) -> CommandResult {
  CommandResult { exit_code, stderr: "triage: {message}\n" }
}

test "labels each file in a folder" with scenarios {
  with_tool(() => {
    expect run_command("label known logs") == CommandResult {
      stdout: """
        NET-1: refused
          logs/net/ssh

        DB-2: connection refused
          logs/db

        NET-1: no route
          logs/net/ping

        3 failures: 3 known, 0 unmatched

        """,
    }
  })
}

test "hidden files, repeated names and the known issues aren't failures" with scenarios {
  with_tool(() => {
    expected = run_command("label known logs")
    write_file("logs/.swap", "refused")
    write_file("logs/.git/config", "refused")
    write_file("logs/known", known_file)
    expect run_command("label logs/known logs/ logs/db") == expected
  })
}

test "input that can't be used ends the run with 2" with scenarios {
  with_tool(() => {
    expect run_command("label typo logs") == refusal(2, "typo: no such file or folder")
    expect run_command("label known logs typo") == refusal(2, "typo: no such file or folder")
    expect run_command("label known").exit_code == 2
    write_file("known", "A-1: fine\nno ticket\n")
    expect run_command("label known logs") == refusal(2, "known:2: expected TICKET: signature")
  })
}

test "groups the other failures, and shows each group's most telling lines" with scenarios {
  with_tool(() => {
    write_file("new/a", "run 1\nsetup\nOSError: /tmp/x1/db is locked\nonly a\nFAILED in 2s\n")
    write_file("new/b", "run 2\nsegfault at 0x7f00\nFAILED in 1s\n")
    write_file("new/c", "run 3\nsetup\nOSError: /tmp/yz/db is locked\nFAILED in 30s\n")
    write_file("new/d", "")
    expect run_command("label known logs/db new").stdout == """
      DB-2: connection refused
        logs/db

      Group 1 (2 failures)
        | OSError: <tmp> is locked
        | setup
        | FAILED in <n>s
        new/a
        new/c

      Group 2 (1 failure)
        | segfault at <n>
        | FAILED in <n>s
        | run <n>
        new/b

      Group 3 (1 failure)
        new/d

      5 failures: 1 known, 4 unmatched in 3 groups

      """
  })
}

test "output can't drive the terminal or flood it" with scenarios {
  with_tool(() => {
    write_file("new/a", concat(["title\u{1b}]x\u{7}", [0xff], "\n", "z".repeat(999)]))
    expect run_command("label known new").stdout.lines()[1..3]
      == ["  | title\u{fffd}]x\u{fffd}\u{fffd}", "  | {"z".repeat(200)}…"]
  })
}
