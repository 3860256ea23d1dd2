// Decides under which heading each failure is listed, and which failures share a line.
import ./failure { Failure, Test }
import ./triage { Triage }

// A position among the known issues, or among the groups.
pub type Heading = entry(Int) | group(Int)

pub data Section { heading: Heading, members: List<Int> }

// The heading is the failure's own signature, or if it has none, its own group.
spec fn belongs_under(failure: Int, heading: Heading, triage: Triage) -> Bool {
  0 <= failure < triage.labels.size and match heading {
    :entry(position) => triage.labels[failure] is some(label) and label == position
    :group(position) => triage.labels[failure] is none
      and 0 <= position < triage.groups.size
      and triage.groups[position].members.has(failure)
  }
}

// A section lists some failures, each once, and only those that belong there.
pub spec fn is_right(section: Section, triage: Triage) -> Bool {
  section.members.size > 0
    and section.members.all_distinct(member => member)
    and every member in section.members { belongs_under(member, section.heading, triage) }
}

// Returns a section for each known issue that labels a failure, in the file's order, and then one
// for each group.
pub fn of(triage: Triage, entry_count: Size) -> List<Section> {
  proved require triage.is_consistent(entry_count)
  claim every section in result { is_right(section, triage) }

  // Each failure is in a section, and in only one.
  claim every failure in 0..triage.labels.size {
    any section in result { section.members.has(failure) }
  }

  claim every i, section in result {
    every j, other in result {
      if i != j {
        every member in section.members { not other.members.has(member) }
      }
    }
  }

  known = known_sections(triage, entry_count)
  groups = List.filled_by(triage.groups.size, position => Section {
    heading: :group(position),
    members: triage.groups[position].members,
  })

  known + groups
}

fn known_sections(triage: Triage, entry_count: Size) -> List<Section> {
  claim every section in result { section.heading is :entry(_) and is_right(section, triage) }
  claim result.all_distinct(section => section.heading)
  claim every failure, label in triage.labels {
    if label is some(position) and position < entry_count {
      any section in result { section.members.has(failure) }
    }
  }

  by_label =
    List.filled_by(triage.labels.size, index => index).group_by(index => triage.labels[index])
  var sections = List<Section>()
  for position in 0..entry_count {
    invariant every section in sections {
      section.heading is :entry(earlier) and earlier < position and is_right(section, triage)
    }

    members = by_label.get(position) else continue
    sections.push(Section { heading: :entry(position), members })
  }

  sections
}

// The positions of the failures that share a line.
pub type Row = List<Int>

// Failures with equal keys share a row. Two files never do, even if their names look alike.
type RowKey = test(Test) | file(Int)

fn row_key(member: Int, failures: [Failure]) -> RowKey {
  if failures[member].test is some(test) { :test(test) } else { :file(member) }
}

// They're one failure, or failures in JUnit reports with the same name and the same number.
pub spec fn is_same_test(first: Int, second: Int, failures: [Failure]) -> Bool {
  0 <= first < failures.size
    and 0 <= second < failures.size
    and (first == second
      or (failures[first].test is some(one)
        and failures[second].test is some(other)
        and one.name == other.name
        and one.number == other.number))
}

// Only one section's failures are put together, since a test may fail for another reason in another
// report, and that failure belongs under its own heading.
pub fn Section.rows(self, failures: [Failure]) -> List<Row> {
  require every member in @members { 0 <= member < failures.size }

  // A row has all of one test's failures in this section, in their order, and no others.
  claim every row in result {
    row.size > 0 and row == @members.filter(member => is_same_test(row[0], member, failures))
  }

  // Each failure is in a row, and in only one.
  claim every member in @members {
    any row in result { row.has(member) }
  }

  claim every i, row in result {
    every j, other in result {
      if i != j {
        every member in row { not other.has(member) }
      }
    }
  }

  @members.group_by(member => row_key(member, failures)).values()
}
