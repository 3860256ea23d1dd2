// The examples in README.md print what it shows.
import server/scenarios { read_file, remove_file, run_command, write_file }
import ../main { with_tool }

const readme: [u8] = embed "../../README.md"
const example = embed "../../example/"

// Returns the text as README.md would show it, as a whole block before a paragraph.
fn as_block(text: Str) -> Text {
  lines = text.lines().map(line => "{"    {line}".trim_end()}\n")
  "\n\n{lines.join("")}\n"
}

test "the README's commands print what it shows, when they're run in its order" with scenarios {
  suggestion = "TICKET: OSError: No space left on device:"
  expect readme.contains(as_block(suggestion))
  with_tool([:replace("\n{suggestion}\n", "\n{suggestion.replace("TICKET", "OPS-3")}\n")], () => {
    for name in ["logs/db", "logs/net/ping", "logs/net/ssh"] { remove_file(name) }
    for (name, contents) in example { write_file(name, contents) }
    expect readme.contains(as_block(read_file("known-issues.txt") else panic("the example has it")))

    prompt = "    $ triage "
    commands = readme.utf8_lossy()
      .lines()
      .filter_map(line => line.strip_prefix(prompt).map(rest => "{rest}"))
    expect commands.map(command => command.cut(' ').0) == ["label", "draft", "label", "label"]
    var unread = readme
    for command in commands {
      result = run_command(command)
      expect result.exit_code == 0 and result.stderr == ""
      shown = as_block("$ triage {command}\n{result.stdout}")
      at = unread.find_bytes(shown) else panic("the README should show:{shown}")
      unread = unread[at + shown.size..]
    }
  })
}
