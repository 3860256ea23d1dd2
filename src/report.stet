// Words the result of a triage for the terminal.
import printf
import ./known_issues { Entry }
import ./matching { Failure }
import ./triage { Group, Triage }

const shown_lines = 3
const shown_line_size = 200

// Test output and file names could hold escape sequences, which a terminal would act on.
pub fn printable(line: Str) -> Text { printf.replace_control_chars(line.replace("\t", " ")) }

pub fn shortened(line: Str) -> Text {
  if line.size > shown_line_size { "{line.first_bytes(shown_line_size)}…" } else { line }
}

pub fn group_title(number: Int, group: Group) -> Text {
  "Group {number} ({group.members.size.with_noun("failure", "failures")})"
}

fn names(members: [Int], failures: [Failure]) -> List<Text> {
  members.map(member => "  {failures[member].name}")
}

fn known_sections(entries: [Entry], failures: [Failure], triage: Triage) -> List<Text> {
  by_label = List.filled_by(failures.size, index => index).group_by(index => triage.labels[index])
  var lines = List<Text>()
  for position, entry in entries {
    members = by_label.get(position) else continue
    lines.push(entry.line())
    lines += names(members, failures)
    lines.push("")
  }

  lines
}

fn group_section(number: Int, group: Group, failures: [Failure]) -> List<Text> {
  var lines: List<Text> = [group_title(number, group)]
  for line in group.shared.first_items(shown_lines) { lines.push("  | {shortened(line)}") }
  lines += names(group.members, failures)
  lines.push("")
  lines
}

fn summary(triage: Triage) -> Text {
  total = triage.labels.size
  unmatched = triage.labels.count(label => label is none)
  counts =
    "{total.with_noun("failure", "failures")}: {total - unmatched} known, {unmatched} unmatched"
  if unmatched == 0 {
    counts
  } else {
    "{counts} in {triage.groups.size.with_noun("group", "groups")}"
  }
}

fn text_of(lines: [Text]) -> Text { lines.map(line => "{printable(line)}\n").join("") }

pub fn render(entries: [Entry], failures: [Failure], triage: Triage) -> Text {
  var lines = known_sections(entries, failures, triage)
  for index, group in triage.groups { lines += group_section(index + 1, group, failures) }
  lines.push(summary(triage))
  text_of(lines)
}

// Lists the failures that each entry from `first_new` on labels. A new signature may be longer than
// an old one, and so take a failure from another ticket.
pub fn render_additions(
  entries: [Entry],
  first_new: Int,
  failures: [Failure],
  before: Triage,
  after: Triage,
) -> Text {
  var lines = List<Text>()
  for position in first_new..entries.size {
    lines.push("Added {entries[position].line()}")
    for index, failure in failures {
      if after.labels[index] != position { continue }
      note = before.labels[index].map(earlier => " (was {entries[earlier].ticket})")
      lines.push("  {failure.name}{note else ""}")
    }

    lines.push("")
  }

  lines.push(summary(after))
  text_of(lines)
}
