// Puts each failure that has no ticket into one group.
import ./anchors { Sample }

part outages

// The positions of a group's failures, in rising order.
pub type Members = List<Int>

// Failures with equal keys are in one group.
type GroupKey =
  | anchor(Text)
  // Outputs that are all boilerplate still belong together if they have the same lines, in any
  // order.
  | same_lines(List<Text>)
  | alone(Int)

spec fn fits(key: GroupKey, index: Int, lines: [Text]) -> Bool {
  match key {
    :anchor(line) => lines.has(line)
    :same_lines(all) => all.size > 0 and every line in all { lines.has(line) }
    :alone(only) => only == index
  }
}

// The key depends on which lines a failure has, and not on their order.
fn key_of(index: Int, lines: [Text], ranks: Map<Text, Int>) -> GroupKey {
  claim fits(result, index, lines)
  claim match result {
    :anchor(best) => ranks.has(best) and every line in lines {
      if ranks.has(line) { (ranks[best], best) <= (ranks[line], line) }
    }
    :same_lines(all) => all == sorted_set(lines) and every line in lines { not ranks.has(line) }
    :alone(_) => lines.is_empty()
  }

  if lines.is_empty() { return :alone(index) }
  best = lines.filter(line => ranks.has(line)).min_by(line => (ranks[line], line[..]))
  if best is some(line) { :anchor(line) } else { :same_lines(sorted_set(lines)) }
}

fn sorted_set(lines: [Text]) -> List<Text> {
  claim result.strictly_sorted((a, b) => a < b)
  claim (every line in lines { result.has(line) }) and every line in result { lines.has(line) }

  var sorted = lines.sorted()
  sorted.dedup()
  sorted
}

// Neither has a line that the other lacks, and they do have lines.
pub spec fn are_alike(lines: [Text], others: [Text]) -> Bool {
  lines.size > 0
    and (every line in lines { others.has(line) })
    and every line in others { lines.has(line) }
}

proof fn alike_lines_have_one_key(
  a: Int,
  b: Int,
  lines: [Text],
  others: [Text],
  ranks: Map<Text, Int>,
) {
  require are_alike(lines, others)
  claim key_of(a, lines, ranks) == key_of(b, others, ranks)

  same_members_sorted(sorted_set(lines), sorted_set(others), (x, y) => x < y)
}

// A group has members, which are unmatched failures and are each listed once.
pub spec fn is_well_formed(members: [Int], samples: [Sample]) -> Bool {
  members.size > 0
    and (every member in members {
      0 <= member < samples.size and samples[member].ticket is none
    })
    and every i in 0..members.size {
      every j in i + 1..members.size { members[i] < members[j] }
    }
}

pub spec fn shares_a_line(members: [Int], samples: [Sample]) -> Bool {
  any line in samples[members[0]].lines {
    every member in members { samples[member].lines.has(line) }
  }
}

// Each unmatched failure is in exactly one group, and the members of a group share a line.
pub spec fn is_grouping(groups: [Members], samples: [Sample]) -> Bool {
  (every members in groups { is_well_formed(members, samples) })
    and (every members in groups {
      if members.size > 1 { shares_a_line(members, samples) }
    })
    and (every index, sample in samples {
      if sample.ticket is none {
        any members in groups { members.has(index) }
      }
    })
    and (every i in 0..groups.size {
      every j in 0..groups.size {
        if i != j {
          every member in groups[i] { not groups[j].has(member) }
        }
      }
    })
    // Unmatched failures with the same lines are never parted.
    and every members in groups {
      every member in members {
        every index, sample in samples {
          if sample.ticket is none and are_alike(samples[member].lines, sample.lines) {
            members.has(index)
          }
        }
      }
    }
}

pub spec fn has_no_repeats(samples: [Sample]) -> Bool {
  every sample in samples { sample.lines.all_distinct(line => line) }
}

// Returns the groups with the largest first.
pub fn group(samples: [Sample]) -> List<Members> {
  proved require has_no_repeats(samples)
  claim is_grouping(result, samples)
  claim samples.count(sample => sample.ticket is none) < 2
    or every line: Text { not is_outage(line, result, samples) }

  gather_outage(group_by_key(samples), samples)
}

fn group_by_key(samples: [Sample]) -> List<Members> {
  claim is_grouping(result, samples)

  ranks = anchors.choose(samples)
  keys = List.filled_by(samples.size, index => key_of(index, samples[index].lines, ranks))
  var by_key = Map<GroupKey, Members>()
  for index, sample in samples {
    invariant every key, members in by_key {
      is_well_formed(members, samples)
        and every member in members { member < index and keys[member] == key }
    }

    invariant every done in 0..index {
      if samples[done].ticket is none { by_key.has(keys[done]) and by_key[keys[done]].has(done) }
    }

    if sample.ticket is none { by_key.get_or_insert(keys[index], []).push(index) }
  }

  prove every key, members in by_key {
    if members.size > 1 { shares_a_line(members, samples) }
  } by {
    equal_keys_share_a_line(key, members, samples)
  }

  prove every a in 0..samples.size {
    every b in 0..samples.size {
      if are_alike(samples[a].lines, samples[b].lines) { keys[a] == keys[b] }
    }
  } by {
    alike_lines_have_one_key(a, b, samples[a].lines, samples[b].lines, ranks)
  }

  by_key.values().sorted_by(members => -members.size)
}

proof fn equal_keys_share_a_line(key: GroupKey, members: [Int], samples: [Sample]) {
  require is_well_formed(members, samples) and members.size > 1
  require every member in members { fits(key, member, samples[member].lines) }
  claim shares_a_line(members, samples)

  match key {
    :anchor(line) => {
      // The anchor is the shared line.
      prove every member in members { samples[member].lines.has(line) }
    }
    :same_lines(all) => {
      // Any of the lines will do.
      prove every member in members { samples[member].lines.has(all[0]) }
    }
    :alone(_) => {}  // Two different failures can't both have this key.
  }
}
