// Words the result of a triage for the terminal. That's the listing, and a "report" is always JUnit
// input.
import printf
import ./failure { Failure }
import ./known_issues { Entry }
import ./matching
import ./sections { Row, Section }
import ./triage { Group, Triage }

const shown_lines = 3
const shown_line_size = 200

// Test output and file names could hold escape sequences, which a terminal would act on.
pub fn printable(line: Str) -> Text {
  claim every byte in result.bytes { byte >= ' ' and byte != 127 }
  claim result == line or line.has('\t') or line.chars.remaining().any(c => c.is_unsafe_to_print())

  printf.replace_control_chars(line.replace("\t", " "))
}

pub fn shortened(line: Str) -> Text {
  if line.size > shown_line_size { "{line.first_bytes(shown_line_size)}…" } else { line }
}

// A test is shown with the reports in which it failed, and a file of output by its path alone.
fn name_in(paths: [Text], failure: Failure) -> Text {
  test = failure.test else return failure.path
  number = if test.number == 1 { "" } else { " #{test.number}" }
  "{test.name} ({paths.join(", ")}){number}"
}

pub fn full_name(failure: Failure) -> Text { name_in([failure.path], failure) }

fn row_name(row: Row, failures: [Failure]) -> Text {
  // A file has just its path. A test's bracket has a path for each failure, which is its report's.
  claim result == match failures[row[0]].test {
    none => failures[row[0]].path
    some(test) => {
      reports = row.map(member => failures[member].path)
      number = if test.number == 1 { "" } else { " #{test.number}" }
      "{test.name} ({reports.join(", ")}){number}"
    }
  }

  name_in(row.map(member => failures[member].path), failures[row[0]])
}

pub fn group_title(number: Int, group: Group) -> Text {
  "Group {number} ({group.members.size.with_noun("failure", "failures")})"
}

fn heading_lines(heading: sections.Heading, entries: [Entry], groups: [Group]) -> List<Text> {
  claim match heading {
    :entry(at) => result.size == 1 and result[0] == "{entries[at].ticket}: {entries[at].signature}"
    :group(at) => result.size == 1 + min(groups[at].shared.size, 3)
      and result[0].starts_with("Group {at + 1} (")
      and every row in 1..result.size {
        result[row] == "  | {shortened(groups[at].shared[row - 1])}"
      }
  }

  match heading {
    :entry(position) => [entries[position].line()]
    :group(position) => {
      shared = groups[position].shared.first_items(shown_lines)
      [group_title(position + 1, groups[position])] + shared.map(line => "  | {shortened(line)}")
    }
  }
}

fn section_lines(
  section: Section,
  entries: [Entry],
  failures: [Failure],
  triage: Triage,
) -> List<Text> {
  // The heading, a line for each row, a blank line, and nothing else.
  spec above = heading_lines(section.heading, entries, triage.groups)
  spec rows = section.rows(failures)
  claim result.size == above.size + rows.size + 1
    and above.is_prefix_of(result)
    and result[result.size - 1] == ""
  claim every at, row in rows { result[above.size + at] == "  {row_name(row, failures)}" }

  names = section.rows(failures).map(row => "  {row_name(row, failures)}")
  heading_lines(section.heading, entries, triage.groups) + names + [""]
}

fn summary(triage: Triage) -> Text {
  total = triage.labels.size
  unmatched = triage.labels.count(label => label is none)
  counts = "{total.with_noun("failure", "failures")}: {(total - unmatched).with_commas()} known, "
    + "{unmatched.with_commas()} unmatched"
  if unmatched == 0 {
    counts
  } else {
    "{counts} in {triage.groups.size.with_noun("group", "groups")}"
  }
}

fn text_of(lines: [Text]) -> Text {
  // Whatever a name or an output holds, it can't break a line in two, and so pass for a heading.
  claim result.bytes.parts('\n').size == lines.size + 1
    and every row, line in lines { result.bytes.parts('\n')[row] == printable(line).bytes }
  claim result.bytes.parts('\n')[lines.size] == []

  var text = ""
  for done, line in lines {
    invariant text.bytes.parts('\n').size == done + 1 and text.bytes.parts('\n')[done] == []

    proof a_line_is_added(text.bytes, printable(line).bytes)
    text += "{printable(line)}\n"
  }

  text
}

proof fn a_line_is_added(text: [u8], line: [u8]) {
  spec rows = text.parts('\n')

  require rows.last() == [], not line.has('\n')

  claim (text + line + ['\n']).parts('\n') == rows[..rows.size - 1] + [line, []]

  if text.find_last('\n') is some(at) { prove text == text[..at] + ['\n'] + text[at + 1..] }
}

pub fn render(entries: [Entry], failures: [Failure], triage: Triage) -> Text {
  proved require triage.is_consistent(entries.size)

  // It's every section, once, and then the summary.
  claim result == text_of(
    sections.of(triage, entries.size)
        .flat_map(section => section_lines(section, entries, failures, triage))
      + [summary(triage)]
  )

  lines = sections.of(triage, entries.size)
    .flat_map(section => section_lines(section, entries, failures, triage))
  text_of(lines + [summary(triage)])
}

// Lists the failures that each addition labels. A new signature may be longer than an old one, and
// so take a failure from another ticket.
pub fn render_additions(
  additions: [Entry],
  old_entries: [Entry],
  entries: [Entry],
  failures: [Failure],
) -> Text {
  old_labels = matching.label_all(old_entries, failures.map(failure => failure.output[..]))
  after = triage.run(entries, failures)
  var lines = List<Text>()
  for addition in additions {
    lines.push("Added {addition.line()}")
    for index, failure in failures {
      if after.labels[index].map(position => entries[position]) != addition { continue }
      note = match old_labels[index].map(position => old_entries[position]) {
        some(earlier) if earlier != addition => " (was {earlier.ticket})"
        else => ""
      }

      lines.push("  {full_name(failure)}{note}")
    }

    lines.push("")
  }

  lines.push(summary(after))
  text_of(lines)
}
