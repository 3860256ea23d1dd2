// Labels and groups a night's failures.
import ./anchors { Sample }
import ./failure { Failure }
import ./grouping { Members }
import ./known_issues { Entry }
import ./masking
import ./matching { Label }

// `shared` has the masked lines that every member has, with the most telling first.
pub data Group { members: Members, shared: List<Text> }

pub data Triage { labels: List<Label>, groups: List<Group> }

// What the listing relies on, which follows from the claims of `run`.
pub spec fn Triage.is_consistent(self, entry_count: Int) -> Bool {
  (every failure, label in @labels {
    if label is some(position) {
      position < entry_count
    } else {
      any group in @groups { group.members.has(failure) }
    }
  })
    and every i, group in @groups {
      group.members.size > 0
        and group.members.all_distinct(member => member)
        and every member in group.members {
          0 <= member < @labels.size
            and @labels[member] is none
            and every j, other in @groups { i == j or not other.members.has(member) }
        }
    }
}

fn count_holders(samples: [Sample]) -> Map<Str, Int> {
  claim every sample in samples {
    every line in sample.lines { result.has(line) }
  }

  var counts = Map<Str, Int>()
  for done, sample in samples {
    invariant every at in 0..done {
      every line in samples[at].lines { counts.has(line) }
    }

    for line in sample.lines {
      invariant every at in 0..done {
        every earlier in samples[at].lines { counts.has(earlier) }
      }

      counts.increment(line)
    }
  }

  counts
}

fn shared_lines(members: [Int], samples: [Sample]) -> List<Text> {
  proved require grouping.is_well_formed(members, samples)
  claim every line in result {
    every member in members { samples[member].lines.has(line) }
  }

  claim if grouping.shares_a_line(members, samples) { result.size > 0 }

  var shared = copy samples[members[0]].lines
  for done in 1..members.size {
    invariant every line in samples[members[0]].lines {
      if every member in members { samples[member].lines.has(line) } { shared.has(line) }
    }

    lines = Set.of(samples[members[done]].lines)
    shared.retain(line => lines.has(line))
  }

  shared
}

// A line tells more if fewer failures outside the group have it, and then if it looks like an
// error.
fn most_telling_first(lines: [Text], holder_counts: Map<Str, Int>) -> List<Text> {
  proved require every line in lines { holder_counts.has(line) }
  claim result.size == lines.size and every line in result { lines.has(line) }

  lines
    .map(line => (holder_counts[line], -anchors.error_weight(line), line))
    .sorted_by(((holders, plainness, _)) => (holders, plainness))
    .map(((_, _, line)) => line)
}

pub fn run(entries: [Entry], failures: [Failure]) -> Triage {
  // Any signatures and any outputs get an answer. The search recurses by halves, so it's shallow,
  // and the choice of anchors is only tested.
  claim never fails
  claim never panics except [
    "deep recursion",
    anchors.choose,
    anchors.index_lines,
    anchors.line_score,
  ]

  // Each failure has the longest, earliest signature that occurs in its output, if any does.
  claim result.labels.size == failures.size and every index, failure in failures {
    matching.is_right_label(result.labels[index], entries, failure.output)
  }

  // A failure is in a group if it's unmatched, and only then.
  claim every index, label in result.labels {
    (label is none) == any group in result.groups { group.members.has(index) }
  }

  // No failure is in two groups.
  claim every i, group in result.groups {
    every j, other in result.groups {
      if i != j {
        every member in group.members { not other.members.has(member) }
      }
    }
  }

  // No group is empty, or lists a failure twice.
  claim every group in result.groups {
    group.members.size > 0 and group.members.all_distinct(member => member)
  }

  // Unmatched failures with the same masked lines, in any order, are in the same group.
  claim every group in result.groups {
    every member in group.members {
      every index, other in failures {
        if result.labels[index] is none
            and grouping.are_alike(
              masking.masked_lines(failures[member].output),
              masking.masked_lines(other.output),
            ) {
          group.members.has(index)
        }
      }
    }
  }

  // A group of two or more has a shared line, and every member really has each shared line.
  claim every group in result.groups {
    (if group.members.size > 1 { group.shared.size > 0 }) and every member in group.members {
      0 <= member < failures.size
        and every line in group.shared { masking.masked_lines(failures[member].output).has(line) }
    }
  }

  // Of two or more unmatched failures, at most half are left alone in their groups while they share
  // a line that no labeled failure has.
  spec unmatched = result.labels.count(label => label is none)
  claim every line: Text {
    unmatched < 2
      or (any index, label in result.labels {
        label is not none and masking.masked_lines(failures[index].output).has(line)
      })
      or unmatched
        >= 2 * range_list(0, failures.size).count(
          index => result.groups.any(group => group.members == [index])
            and masking.masked_lines(failures[index].output).has(line)
        )
  }

  labels = matching.label_all(entries, failures.map(failure => failure.output[..]))

  samples = List.filled_by(failures.size, index => Sample {
    lines: masking.masked_lines(failures[index].output),
    ticket: labels[index].map(position => entries[position].ticket),
  })

  holder_counts = count_holders(samples)
  member_lists = grouping.group(samples)
  groups = member_lists.map(members => {
    prove grouping.is_well_formed(members, samples)
    shared = shared_lines(members, samples)
    prove every line in shared { samples[members[0]].lines.has(line) }
    Group { members, shared: most_telling_first(shared, holder_counts) }
  })

  prove labels.count(label => label is none) == samples.count(sample => sample.ticket is none) by {
    unmatched_are_as_many(labels, samples)
  }

  prove every index in 0..failures.size {
    groups.any(group => group.members == [index]) == member_lists.has([index])
  }

  prove every line: Text {
    grouping.strays(line, member_lists, samples) == range_list(0, failures.size).count(
      index => groups.any(group => group.members == [index])
        and masking.masked_lines(failures[index].output).has(line)
    )
  }

  prove every line: Text {
    grouping.is_unlabeled(line, samples) or any index, label in labels {
      label is not none and masking.masked_lines(failures[index].output).has(line)
    }
  }

  Triage { labels, groups }
}

proof fn unmatched_are_as_many(labels: [Label], samples: [Sample]) {
  decreases labels.size
  require labels.size == samples.size
  require every index, label in labels { (label is none) == (samples[index].ticket is none) }
  claim labels.count(label => label is none) == samples.count(sample => sample.ticket is none)

  if labels.size > 0 {
    unmatched_are_as_many(labels[..labels.size - 1], samples[..labels.size - 1])
  }
}
