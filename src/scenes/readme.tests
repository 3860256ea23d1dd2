// The examples in README.md print what it shows.
import server/scenarios { run_command, write_file }
import ../main { with_tool }

const readme: [u8] = embed "../../README.md"
const example_known: [u8] = embed "../../example/known-issues.txt"
const example_linux: [u8] = embed "../../example/reports/linux.xml"
const example_mac: [u8] = embed "../../example/reports/mac.xml"

test "the README's example of --junit prints what it shows" with scenarios {
  with_tool(() => {
    write_file("known-issues.txt", example_known)
    write_file("reports/linux.xml", example_linux)
    write_file("reports/mac.xml", example_mac)
    command = "label known-issues.txt reports --junit"
    shown = run_command(command).stdout.lines().map(line => "{"    {line}".trim_end()}\n").join("")
    expect readme.contains("$ triage {command}\n{shown}\n")
  })
}
