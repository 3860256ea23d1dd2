// Which files are read as failures. Links and pipes are tried by the scripts in test/.
import server/scenarios { run_command, write_file }
import ../main { known_file, with_tool }

test "hidden files, repeated names and the known issues aren't failures" with scenarios {
  with_tool(() => {
    expected = run_command("label known logs")
    write_file("logs/.swap", "refused")
    write_file("logs/.git/config", "refused")
    write_file("logs/known", known_file)
    expect run_command("label logs/known logs/ logs/db") == expected
  })
}

test "a file that's named in two ways is one failure" with scenarios {
  with_tool(() => {
    expect run_command("label known logs ./logs/db") == run_command("label known logs")
  })
}
