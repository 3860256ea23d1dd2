// Puts each failure that has no ticket into one group.
import ./anchors { Sample }

// The positions of a group's failures, in rising order.
pub type Members = List<Int>

// Failures with equal keys are in one group.
type GroupKey =
  | anchor(Text)
  // Outputs that are all boilerplate still belong together if they have the same lines, in any
  // order.
  | same_lines(List<Text>)
  | alone(Int)

spec fn fits(key: GroupKey, index: Int, lines: [Text]) -> Bool {
  match key {
    :anchor(line) => lines.has(line)
    :same_lines(all) => all.size > 0 and every line in all { lines.has(line) }
    :alone(only) => only == index
  }
}

fn key_of(index: Int, lines: [Text], ranks: Map<Text, Int>) -> GroupKey {
  claim fits(result, index, lines)

  if lines.is_empty() { return :alone(index) }
  best = lines.filter(line => ranks.has(line)).min_by(line => ranks[line])
  if best is some(line) { :anchor(line) } else { :same_lines(lines.sorted()) }
}

// A group has members, which are unmatched failures and are each listed once.
pub spec fn is_well_formed(members: [Int], samples: [Sample]) -> Bool {
  members.size > 0
    and (every member in members {
      0 <= member < samples.size and samples[member].ticket is none
    })
    and every i in 0..members.size {
      every j in i + 1..members.size { members[i] < members[j] }
    }
}

pub spec fn shares_a_line(members: [Int], samples: [Sample]) -> Bool {
  any line in samples[members[0]].lines {
    every member in members { samples[member].lines.has(line) }
  }
}

// Returns the groups with the largest first.
pub fn group(samples: [Sample]) -> List<Members> {
  claim every members in result { is_well_formed(members, samples) }
  claim every members in result {
    if members.size > 1 { shares_a_line(members, samples) }
  }

  claim every index, sample in samples {
    if sample.ticket is none {
      any members in result { members.has(index) }
    }
  }

  claim every i in 0..result.size {
    every j in 0..result.size {
      if i != j {
        every member in result[i] { not result[j].has(member) }
      }
    }
  }

  ranks = anchors.choose(samples)
  keys = List.filled_by(samples.size, index => key_of(index, samples[index].lines, ranks))
  var by_key = Map<GroupKey, Members>()
  for index, sample in samples {
    invariant every key, members in by_key {
      is_well_formed(members, samples)
        and every member in members { member < index and keys[member] == key }
    }

    invariant every done in 0..index {
      if samples[done].ticket is none { by_key.has(keys[done]) and by_key[keys[done]].has(done) }
    }

    if sample.ticket is none { by_key.get_or_insert(keys[index], []).push(index) }
  }

  prove every key, members in by_key {
    if members.size > 1 { shares_a_line(members, samples) }
  } by {
    equal_keys_share_a_line(key, members, samples)
  }

  by_key.values().sorted_by(members => -members.size)
}

proof fn equal_keys_share_a_line(key: GroupKey, members: [Int], samples: [Sample]) {
  require is_well_formed(members, samples) and members.size > 1
  require every member in members { fits(key, member, samples[member].lines) }
  claim shares_a_line(members, samples)

  match key {
    :anchor(line) => {
      // The anchor is the shared line.
      prove every member in members { samples[member].lines.has(line) }
    }
    :same_lines(all) => {
      // Any of the lines will do.
      prove every member in members { samples[member].lines.has(all[0]) }
    }
    :alone(_) => {}  // Two different failures can't both have this key.
  }
}
