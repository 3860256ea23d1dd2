// Each output is a list of lines with spaces between them.
fn anchors_of(unmatched: [Str], known: [(Str, Str)] = []) -> List<Text> {
  samples = unmatched.map(output => sample(output, none))
    + known.map(((ticket, output)) => sample(output, "{ticket}"))
  choose(samples).keys()
}

fn sample(output: Str, ticket: Text?) -> Sample {
  Sample { lines: output.words().map(word => "{word}"), ticket }
}

test "an anchor is a line that two unmatched failures have" {
  expect anchors_of([]).is_empty()
  expect anchors_of(["a", "b"], [("T-1", "a")]).is_empty()
  expect anchors_of(["a x", "a y"]) == ["a"]
}

test "a banner doesn't join different problems, even if one failure lacks it" {
  expect anchors_of(["FAILED a", "FAILED a", "FAILED b", "FAILED b"]) == ["a", "b"]
  expect anchors_of(["banner a", "banner a", "banner b", "banner b", "crash"]) == ["a", "b"]
}

test "a line that's in two groups doesn't join the failures that are left" {
  expect anchors_of(["end a", "end a", "end b", "end b", "end c", "end d"]) == ["a", "b"]
}

test "two groups make an error message boilerplate only if they have their own, or it's bare" {
  for (line, first, second, is_anchor) in [
    ("KeyError:", "a", "b", true),
    ("KeyError:", "OSError:", "panic:", false),
    ("error:", "a", "b", false),
    ("Error:", "a", "b", false),
  ] {
    outputs = [first, first, second, second, "c", "d"].map(other => "{line} {other}")
    expect anchors_of(outputs.map(output => output[..])).has(line) == is_anchor
  }
}

test "a line is boilerplate under two tickets, but not under one" {
  expect anchors_of(["x a", "x b"], [("T-1", "x"), ("T-2", "x")]).is_empty()
  expect anchors_of(["x a", "x b"], [("T-1", "x"), ("T-1", "x")]) == ["x"]
}

test "an error message counts for more than a suite's setup" {
  others = [("T-1", "p"), ("T-1", "q"), ("T-1", "r"), ("T-1", "s")]
  expect anchors_of(["setup KeyError", "setup KeyError", "setup panic", "setup panic"], others)
    == ["KeyError", "panic"]
}

test "a line stops counting the failures that have gone to another anchor" {
  // With the six unrelated failures, a starts ahead of b, and b ahead of c.
  expect anchors_of(["a b", "a b", "a", "a", "b c", "c", "u", "v", "w", "x", "y", "z"])
    == ["a", "c"]
}

// A slow, plain version of `choose`, which works out every score afresh in each round. A failure's
// cause is its ticket, or else the first anchor that it has.
fn plain_anchors(samples: [Sample]) -> List<Text> {
  var chosen = List<Text>(), causes = samples.map(sample => sample.ticket)
  loop {
    var best: Text? = none, best_score = -1
    for line in samples.flat_map(sample => sample.lines).sorted() {
      holders = List.filled_by(samples.size, at => at).filter(at => samples[at].lines.has(line))
      waiting = holders.count(at => causes[at] is none)
      seen_with = holders
        .filter_map(at => causes[at])
        .filter(cause => line is not "KeyError:" | "panic:" or not is_chatter(cause))
      is_boilerplate = Set.of(seen_with).size > 1
      score = waiting * (samples.size - holders.size).pow(2) * error_weight(line)
      if waiting >= 2 and not is_boilerplate and score > best_score {
        (best, best_score) = (line, score)
      }
    }

    anchor = best else return chosen
    for at, sample in samples {
      if causes[at] is none and sample.lines.has(anchor) { causes[at] = "the anchor {anchor}" }
    }

    chosen.push(anchor)
  }
}

// Of the lines below, just the error messages end with a colon.
fn is_chatter(cause: Str) -> Bool {
  cause.starts_with("the anchor ") and not cause.ends_with(":")
}

// With so few lines, their scores often tie and overtake one another.
table Line  | text: Str {
  a         | "a"
  b         | "b"
  c         | "c"
  d         | "d"
  e         | "e"
  abort     | "abort"
  panic     | "panic"
  key_error | "KeyError:"
  go_panic  | "panic:"
  sign_off  | "error:"
}

type Lines = List<Line> where it.size <= 3
type Outcome = first_ticket | second_ticket

test "the anchors are those of the plain version, in the same order" (
  unmatched: List<Lines>,
  known: List<(Lines, Outcome)>,
) {
  samples = unmatched.map(lines => sample_of(lines, none))
    + known.first_items(3).map(((lines, outcome)) => sample_of(lines, "{outcome.name}"))
  expected = plain_anchors(samples)
  expect choose(samples)
    == Map.of_pairs(List.filled_by(expected.size, rank => (expected[rank], rank)))
}

fn sample_of(lines: [Line], ticket: Text?) -> Sample {
  sample(Set.of(lines).keys().map(line => line.text).join(" "), ticket)
}

test "a line that has lost some failures still groups the rest, after any that's now better" {
  // With the unrelated failures, b starts ahead of c, until a takes two of b's four.
  others = List.filled(20, "")
  expect anchors_of(["a b", "a b", "a", "a", "a", "b", "b", "c", "c", "c"] + others)
    == ["a", "c", "b"]
}

fn best_line(waiting: [(Str, Int)], outputs: [Str]) -> Text? {
  best_of(Map.of_pairs(waiting), outputs.map(output => sample(output, none)))
}

test "the best of some lines goes by those waiting, those lacking it, its wording and its name" {
  expect best_line([], ["a"]) is none
  expect best_line([("a", 2), ("b", 3)], ["a b", "a b", "a b", "c"]) == "b"
  expect best_line([("a", 3), ("b", 2)], ["a b", "a b", "a", "c"]) == "b"
  expect best_line([("a", 3), ("panic", 2)], ["a panic", "a panic", "a panic", "c"]) == "panic"
  expect best_line([("b", 2), ("a", 2)], ["a b", "a b"]) == "a"
}

test error_weight {
  "KeyError: 'user'"   => 16
  "ERROR: test_login"  => 4
  "Segmentation fault" => 4
  "using the default"  => 1
}
