// Each output is a list of lines with spaces between them.
fn groups_of(outputs: [Str]) -> List<Members> {
  group(outputs.map(output => Sample { lines: output.words().map(word => "{word}"), ticket: none }))
}

test "the largest group comes first, and then the one with the earliest failure" {
  expect groups_of([]).is_empty()
  expect groups_of(["x", "b", "a", "c", "a", "b", "c", "c"]) == [[3, 6, 7], [1, 5], [2, 4], [0]]
}

test "a chain of shared lines isn't one group" {
  expect groups_of(["a b", "b c", "c d"]) == [[0, 1], [2]]
}

test "failures that printed nothing share nothing" { expect groups_of(["", ""]) == [[0], [1]] }

test "equal outputs are grouped even if they're all boilerplate" {
  expect groups_of(["end a", "end a", "end b", "end b", "end", "end c", "end"])
    == [[0, 1], [2, 3], [4, 6], [5]]
}

test "the order of the lines doesn't matter" {
  expect groups_of([
    "end a", "end a", "start end b", "start end b", "start a", "start end", "end start",
  ]) == [[0, 1, 4], [2, 3], [5, 6]]
}

type Line = a | b | c | d | e | f
type Ticket = first | second

test "groups cover the unmatched failures once, and each shares a line" (
  failures: List<(List<Line>, Ticket?)>,
) {
  samples = failures.map(((lines, ticket)) => Sample {
    lines: Set.of(lines.map(line => "{line.name}")).keys(),
    ticket: ticket.map(known => "{known.name}"),
  })

  groups = group(samples)
  for index, (lines, ticket) in failures {
    times = groups.sum(members => members.count(member => member == index))
    expect times == if ticket is none { 1 } else { 0 }
    if ticket is not none or lines.is_empty() { continue }

    own = groups.first_where(members => members.has(index)) else panic("it was counted")
    expect lines.any(line => own.all(member => failures[member].0.has(line)))
    for other, (other_lines, other_ticket) in failures {
      if other_ticket is none and Set.of(other_lines) == Set.of(lines) { expect own.has(other) }
    }
  }
}

test "failures with an anchor are together exactly if their first anchor is the same" (
  outputs: List<List<Line>>,
) {
  samples = outputs.map(lines => Sample {
    lines: Set.of(lines.map(line => "{line.name}")).keys(),
    ticket: none,
  })

  by_rank = anchors.choose(samples).keys()
  firsts = samples.map(sample => by_rank.find_where(anchor => sample.lines.has(anchor)))
  for members in group(samples) {
    if firsts[members[0]] is none { continue }
    for index, first in firsts { expect members.has(index) == (first == firsts[members[0]]) }
  }
}

// A slow, plain version of `group`, given the anchors.
fn plain_groups(samples: [Sample]) -> List<Members> {
  by_rank = anchors.choose(samples).keys()
  unmatched = List.filled_by(samples.size, at => at).filter(at => samples[at].ticket is none)
  var groups = unmatched
    .group_by(at => {
      lines = samples[at].lines
      if by_rank.first_where(anchor => lines.has(anchor)) is some(anchor) { return "at {anchor}" }
      if lines.is_empty() { "only {at}" } else { "just {lines.sorted()}" }
    })
    .values()

  var outage = List<Int>(), best_score = -1
  for line in samples.flat_map(sample => sample.lines).sorted() {
    holders = samples.filter(sample => sample.lines.has(line))
    alone = unmatched.filter(at => groups.has([at]) and samples[at].lines.has(line))
    score = alone.size * (samples.size - holders.size).pow(2) * anchors.error_weight(line)
    if holders.all(holder => holder.ticket is none)
        and 2 * alone.size > unmatched.size
        and score > best_score {
      (outage, best_score) = (alone, score)
    }
  }

  groups.retain(members => not outage.has(members[0]))
  if not outage.is_empty() { groups.push(outage) }
  groups.sorted_by(members => (-members.size, members[0]))
}

// Lines that nearly every failure prints, with each of the weights that a line can have.
table Common | text: Str {
  down       | "down"
  banner     | "banner"
  abort      | "abort"
  sign_off   | "error:"
}

// How a failure differs from one that prints its own name and all of the common lines.
type Oddity = lacks(Common) | has_only(Common) | labeled(Common?) | nameless | silent
type Oddities = List<Oddity> where it.size <= 4
type OutageSize = Int where 3 <= it <= 12

fn odd_sample(oddity: Oddity, name: Str) -> Sample {
  common = Common.all.filter(line => match oddity {
    :lacks(missing) => line != missing
    :has_only(only) => line == only
    :labeled(only) => only == line
    :nameless => true
    :silent => false
  })

  own: List<Text> = if oddity is :nameless | :silent { [] } else { [name] }
  Sample {
    lines: own + common.map(line => "{line.text}"),
    ticket: if oddity is :labeled(_) { "T-1" } else { none },
  }
}

// The two pairs come to be grouped first, which makes boilerplate of the common lines.
test "an outage among chatter is grouped as in the plain version" (
  oddities: Oddities,
  size: OutageSize,
) {
  names = ["slow", "slow", "cached", "cached"] + List.filled_by(size, at => "test {at}")
  samples = List.filled_by(oddities.size, at => odd_sample(oddities[at], "odd {at}"))
    + names.map(name => Sample {
      lines: [name] + Common.all.map(line => "{line.text}"),
      ticket: none,
    })

  expect group(samples) == plain_groups(samples)
}
