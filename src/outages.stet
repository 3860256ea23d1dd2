// An error that nearly every failure has can be taken for boilerplate, which leaves them alone in
// their groups. This gathers them.
part of grouping

// A line's strays are the failures that have it and are alone in their groups.
spec fn is_stray(at: Int, line: Text, groups: [Members], samples: [Sample]) -> Bool {
  0 <= at < samples.size and groups.has([at]) and samples[at].lines.has(line)
}

pub spec fn strays(line: Text, groups: [Members], samples: [Sample]) -> Int {
  range_list(0, samples.size).count(at => is_stray(at, line, groups, samples))
}

pub spec fn is_unlabeled(line: Text, samples: [Sample]) -> Bool {
  every sample in samples { sample.ticket is none or not sample.lines.has(line) }
}

// No labeled failure has the line, and its strays are over half of the unmatched failures.
pub spec fn is_outage(line: Text, groups: [Members], samples: [Sample]) -> Bool {
  is_unlabeled(line, samples)
    and 2 * strays(line, groups, samples) > samples.count(sample => sample.ticket is none)
}

// Returns each line of the failures that are alone, with how many of them have it.
fn count_strays(is_alone: [Bool], samples: [Sample]) -> Map<Str, Int> {
  proved require is_alone.size == samples.size and has_no_repeats(samples)
  claim every line: Text {
    (result.get(line) else 0)
      == range_list(0, samples.size).count(at => is_alone[at] and samples[at].lines.has(line))
  }

  var counts = Map<Str, Int>()
  for index, sample in samples {
    invariant every line: Text {
      (counts.get(line) else 0)
        == range_list(0, index).count(at => is_alone[at] and samples[at].lines.has(line))
    }

    if not is_alone[index] { continue }
    spec before = counts
    for done, printed in sample.lines {
      invariant every line: Text {
        (counts.get(line) else 0) == (before.get(line) else 0) + Int(sample.lines[..done].has(line))
      }

      counts.increment(printed)
    }
  }

  counts
}

fn drop_labeled_lines(edit counts: Map<Str, Int>, samples: [Sample]) {
  claim every line: Text {
    counts.get(line) == if is_unlabeled(line, samples) { (old counts).get(line) } else { none }
  }

  for sample in samples {
    if sample.ticket is none { continue }
    spec before = counts
    for done, printed in sample.lines {
      invariant every line: Text {
        counts.get(line) == if sample.lines[..done].has(line) { none } else { before.get(line) }
      }

      counts.swap_remove(printed)
    }
  }
}

fn outage_line(groups: [Members], is_alone: [Bool], samples: [Sample]) -> Text? {
  proved require marks_the_alone(is_alone, groups, samples) and has_no_repeats(samples)
  claim if result is some(line) {
    is_outage(line, groups, samples)
  } else {
    every line: Text { not is_outage(line, groups, samples) }
  }

  half = samples.count(sample => sample.ticket is none) / 2
  var counts = count_strays(is_alone, samples)
  prove every line: Text { (counts.get(line) else 0) == strays(line, groups, samples) }

  counts.retain((_, count) => count > half)
  drop_labeled_lines(edit counts, samples)
  anchors.best_of(counts, samples)
}

spec fn marks_the_alone(is_alone: [Bool], groups: [Members], samples: [Sample]) -> Bool {
  is_alone.size == samples.size and every at in 0..samples.size { is_alone[at] == groups.has([at]) }
}

fn mark_the_alone(groups: [Members], samples: [Sample]) -> List<Bool> {
  claim marks_the_alone(result, groups, samples)

  alone = Set.of(groups.filter(members => members.size == 1))
  List.filled_by(samples.size, at => alone.has([at]))
}

// The outage has the line's strays, and the others are the rest of the groups.
spec fn is_gathered(
  outage: [Int],
  others: [Members],
  line: Text,
  groups: [Members],
  samples: [Sample],
) -> Bool {
  outage.size == strays(line, groups, samples)
    and outage.strictly_sorted((a, b) => a < b)
    and (every at: Int { outage.has(at) == is_stray(at, line, groups, samples) })
    and others.all_distinct(members => members)
    and every members: Members {
      others.has(members) == (groups.has(members) and not (members is [at] and outage.has(at)))
    }
}

// Makes one group of an outage's strays. Those that are left are too few to be another's.
fn gather_outage(groups: [Members], samples: [Sample]) -> List<Members> {
  proved require is_grouping(groups, samples) and has_no_repeats(samples)
  claim never panics except [anchors.line_score]
  claim is_grouping(result, samples)
  claim samples.count(sample => sample.ticket is none) < 2
    or every line: Text { not is_outage(line, result, samples) }

  // Failures that were together stay so, with no others.
  claim every members in groups { members.size == 1 or result.has(members) }

  is_alone = mark_the_alone(groups, samples)
  line = outage_line(groups, is_alone, samples) else return groups.list()
  positions = List.filled_by(samples.size, at => at)
  prove every at in positions { 0 <= at < samples.size and at < is_alone.size }
  outage = positions.filter(at => is_alone[at] and samples[at].lines.has(line))
  prove every members in groups { members.size > 0 and 0 <= members[0] < samples.size }
  others = groups.filter(members => members.size > 1 or not samples[members[0]].lines.has(line))

  prove identical(positions, range_list(0, samples.size))
  prove outage.size == strays(line, groups, samples)
  prove outage.strictly_sorted((a, b) => a < b)
  prove every at: Int { outage.has(at) == is_stray(at, line, groups, samples) }
  prove groups.all_distinct(members => members)
  prove others.all_distinct(members => members)
  prove is_gathered(outage, others, line, groups, samples)
  proof gathering_keeps_a_grouping(outage, others, line, groups, samples)
  proof gathering_leaves_no_outage(outage, others, line, groups, samples)

  // With over half of the failures, it's the largest.
  [outage] + others
}

proof fn gathering_keeps_a_grouping(
  outage: Members,
  others: [Members],
  line: Text,
  groups: [Members],
  samples: [Sample],
) {
  require is_grouping(groups, samples) and is_outage(line, groups, samples)
  require is_gathered(outage, others, line, groups, samples)
  claim is_grouping([outage] + others, samples)

  prove every member in outage { is_stray(member, line, groups, samples) } by {
    prove outage.has(member)
  }

  prove is_well_formed(outage, samples)
  prove shares_a_line(outage, samples)

  prove every members in others { groups.has(members) } by { prove others.has(members) }
  prove every members in others {
    every member in members { not outage.has(member) }
  }
}

proof fn gathering_leaves_no_outage(
  outage: Members,
  others: [Members],
  line: Text,
  groups: [Members],
  samples: [Sample],
) {
  require is_grouping(groups, samples) and is_outage(line, groups, samples)
  require is_gathered(outage, others, line, groups, samples)
  claim samples.count(sample => sample.ticket is none) < 2
    or every other: Text { not is_outage(other, [outage] + others, samples) }

  if samples.count(sample => sample.ticket is none) >= 2 {
    prove every other: Text { not is_outage(other, [outage] + others, samples) } by {
      apart_counts_add(
        samples,
        at => is_stray(at, line, groups, samples),
        at => is_stray(at, other, [outage] + others, samples),
      )
    }
  }
}

// Two sets of unmatched failures with none in common are no more than all of them.
proof fn apart_counts_add(samples: [Sample], first: fn(Int) -> Bool, second: fn(Int) -> Bool) {
  decreases samples.size
  require every at, sample in samples {
    Int(first(at)) + Int(second(at)) <= Int(sample.ticket is none)
  }

  claim range_list(0, samples.size).count(first) + range_list(0, samples.size).count(second)
    <= samples.count(sample => sample.ticket is none)

  if samples.size > 0 { apart_counts_add(samples[..samples.size - 1], first, second) }
}
