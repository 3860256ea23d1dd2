// Labels and groups a night's failures.
import ./anchors { Sample }
import ./grouping { Members }
import ./known_issues { Entry }
import ./masking
import ./matching { Failure, Label }

// `shared` has the masked lines that every member has, with the most telling first.
pub data Group { members: Members, shared: List<Text> }

pub data Triage { labels: List<Label>, groups: List<Group> }

fn count_holders(samples: [Sample]) -> Map<Str, Int> {
  var counts = Map<Str, Int>()
  for sample in samples {
    for line in sample.lines { counts.increment(line) }
  }

  counts
}

// A line tells more if fewer failures outside the group have it, and then if it looks like an
// error.
fn shared_lines(members: [Int], samples: [Sample], holder_counts: Map<Str, Int>) -> List<Text> {
  var shared = copy samples[members[0]].lines
  for member in members[1..] {
    lines = Set.of(samples[member].lines)
    shared.retain(line => lines.has(line))
  }

  shared
    .map(line => (holder_counts[line], not anchors.looks_like_error(line), line))
    .sorted_by(((holders, is_plain, _)) => (holders, is_plain))
    .map(((_, _, line)) => line)
}

pub fn run(entries: [Entry], failures: [Failure]) -> Triage {
  labels = matching.label_all(entries, failures)
  samples = List.filled_by(failures.size, index => Sample {
    lines: masking.masked_lines(failures[index].output),
    ticket: labels[index].map(position => entries[position].ticket),
  })

  holder_counts = count_holders(samples)
  groups = grouping.group(samples)
    .map(members => Group { members, shared: shared_lines(members, samples, holder_counts) })
  Triage { labels, groups }
}
