// Words the result of a triage for the terminal.
import printf
import ./known_issues { Entry }
import ./matching { Failure, Label }

// Test output and file names could hold escape sequences, which a terminal would act on.
fn add_line(edit report: Text, line: Str) {
  report.add(printf.replace_control_chars(line.replace("\t", " ")))
  report.add("\n")
}

pub fn render(entries: [Entry], failures: [Failure], labels: [Label]) -> Text {
  var report = ""
  by_label = List.filled_by(failures.size, index => index).group_by(index => labels[index])
  for position, entry in entries {
    members = by_label.get(position) else continue
    add_line(edit report, entry.line())
    for member in members { add_line(edit report, "  {failures[member].name}") }
    add_line(edit report, "")
  }

  unmatched = labels.count(label => label is none)
  total = failures.size.with_noun("failure", "failures")
  add_line(edit report, "{total}: {failures.size - unmatched} known, {unmatched} unmatched")
  report
}
