// Which files are read as failures. Links and pipes are tried by the scripts in test/.
import server/scenarios { CommandResult, run_command, write_file }
import ../main { known_file, with_tool }

test "hidden files, repeated names and the known issues aren't failures" with scenarios {
  with_tool(() => {
    expected = run_command("label known logs")
    write_file("logs/.swap", "refused")
    write_file("logs/.git/config", "refused")
    write_file("logs/known", known_file)
    expect run_command("label logs/known logs/ logs/db") == expected
  })
}

test "a file that's named in two ways is one failure" with scenarios {
  with_tool(() => {
    expect run_command("label known logs ./logs/db") == run_command("label known logs")
  })
}

test "a file keeps the place and the spelling by which it was first reached" with scenarios {
  with_tool(() => {
    write_file("new/known", "NET-1: refused\n")
    for name in ["new/.swap", "new/.git/config", "new/net/ping", "new/z"] {
      write_file(name, "refused\n")
    }

    expect run_command("label new/known ./new/z new") == CommandResult {
      stdout: "NET-1: refused\n  ./new/z\n  new/net/ping\n\n2 failures: 2 known, 0 unmatched\n",
    }
  })
}
