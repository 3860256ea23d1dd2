// Writes failures into new/, and says how `label` should group them.
import server/scenarios { CommandResult, run_command, write_file }

// Writes the outputs as new/a, new/b and so on.
pub fn write_outputs(outputs: [Str]) {
  for at, output in outputs { write_file("new/{Char(u8(97 + at))}", "{output}\n") }
}

// A group's shown lines, and the names of its failures with spaces between them.
pub type Shown = (List<Text>, Text)

pub fn expect_groups(groups: [Shown], summary: Str, labeled: Str = "") {
  var stdout = "{labeled}"
  for index, (lines, names) in groups {
    stdout += "Group {index + 1} ({names.words().count().with_noun("failure")})\n"
    for line in lines { stdout += "  | {line}\n" }
    for name in names.words() { stdout += "  new/{name}\n" }
    stdout += "\n"
  }

  expect run_command("label known new") == CommandResult { stdout: "{stdout}{summary}\n" }
}
