// Words the result of a triage for the terminal.
import printf
import ./known_issues { Entry }
import ./matching { Failure }
import ./sections { Section }
import ./triage { Group, Triage }

const shown_lines = 3
const shown_line_size = 200

// Test output and file names could hold escape sequences, which a terminal would act on.
pub fn printable(line: Str) -> Text { printf.replace_control_chars(line.replace("\t", " ")) }

pub fn shortened(line: Str) -> Text {
  if line.size > shown_line_size { "{line.first_bytes(shown_line_size)}…" } else { line }
}

pub fn group_title(number: Int, group: Group) -> Text {
  "Group {number} ({group.members.size.with_noun("failure", "failures")})"
}

fn heading_lines(heading: sections.Heading, entries: [Entry], groups: [Group]) -> List<Text> {
  match heading {
    :entry(position) => [entries[position].line()]
    :group(position) => {
      shared = groups[position].shared.first_items(shown_lines)
      [group_title(position + 1, groups[position])] + shared.map(line => "  | {shortened(line)}")
    }
  }
}

fn section_lines(
  section: Section,
  entries: [Entry],
  failures: [Failure],
  triage: Triage,
) -> List<Text> {
  names = section.members.map(member => "  {failures[member].name}")
  heading_lines(section.heading, entries, triage.groups) + names + [""]
}

fn summary(triage: Triage) -> Text {
  total = triage.labels.size
  unmatched = triage.labels.count(label => label is none)
  counts =
    "{total.with_noun("failure", "failures")}: {total - unmatched} known, {unmatched} unmatched"
  if unmatched == 0 {
    counts
  } else {
    "{counts} in {triage.groups.size.with_noun("group", "groups")}"
  }
}

fn text_of(lines: [Text]) -> Text { lines.map(line => "{printable(line)}\n").join("") }

pub fn render(entries: [Entry], failures: [Failure], triage: Triage) -> Text {
  proved require triage.is_consistent(entries.size)

  lines = sections.of(triage, entries.size)
    .flat_map(section => section_lines(section, entries, failures, triage))
  text_of(lines + [summary(triage)])
}

// Lists the failures that each entry from `first_new` on labels. A new signature may be longer than
// an old one, and so take a failure from another ticket.
pub fn render_additions(
  entries: [Entry],
  first_new: Int,
  failures: [Failure],
  before: Triage,
  after: Triage,
) -> Text {
  var lines = List<Text>()
  for position in first_new..entries.size {
    lines.push("Added {entries[position].line()}")
    for index, failure in failures {
      if after.labels[index] != position { continue }
      note = before.labels[index].map(earlier => " (was {entries[earlier].ticket})")
      lines.push("  {failure.name}{note else ""}")
    }

    lines.push("")
  }

  lines.push(summary(after))
  text_of(lines)
}
