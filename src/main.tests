// These tests run the real main on a simulated machine.
import server/scenarios { CommandResult, run_command, write_file }

const known_file = "# Known issues\nNET-1: refused\nDB-2: connection refused\nNET-1: no route\n"

fn with_tool(scene: fn()) {
  scenarios.run(
    main,
    autostart: false,
    files: [
      ("known", known_file),
      ("logs/db", "db: connection refused\n"),
      ("logs/net/ping", "no route to host\n"),
      ("logs/net/ssh", "key refused\n"),
    ],
    scene,
  )
}

fn refusal(exit_code: Int, message: Str) -> CommandResult {
  CommandResult { exit_code, stderr: "triage: {message}\n" }
}

test "labels each file in a folder" with scenarios {
  with_tool(() => {
    expect run_command("label known logs") == CommandResult {
      stdout: """
        NET-1: refused
          logs/net/ssh

        DB-2: connection refused
          logs/db

        NET-1: no route
          logs/net/ping

        3 failures: 3 known, 0 unmatched

        """,
    }
  })
}

test "hidden files, repeated names and the known issues aren't failures" with scenarios {
  with_tool(() => {
    expected = run_command("label known logs")
    write_file("logs/.swap", "refused")
    write_file("logs/.git/config", "refused")
    write_file("logs/known", known_file)
    expect run_command("label logs/known logs/ logs/db") == expected
  })
}

test "input that can't be used ends the run with 2" with scenarios {
  with_tool(() => {
    expect run_command("label typo logs") == refusal(2, "typo: no such file or folder")
    expect run_command("label known logs typo") == refusal(2, "typo: no such file or folder")
    expect run_command("label known").exit_code == 2
    write_file("known", "A-1: fine\nno ticket\n")
    expect run_command("label known logs") == refusal(2, "known:2: expected TICKET: signature")
  })
}
