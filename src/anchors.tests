// Each output is a list of lines with spaces between them.
fn anchors_of(unmatched: [Str], known: [(Str, Str)] = []) -> List<Text> {
  samples = unmatched.map(output => sample(output, none))
    + known.map(((ticket, output)) => sample(output, "{ticket}"))
  choose(samples).keys()
}

fn sample(output: Str, ticket: Text?) -> Sample {
  Sample { lines: output.words().map(word => "{word}"), ticket }
}

test "an anchor is a line that two unmatched failures have" {
  expect anchors_of([]).is_empty()
  expect anchors_of(["a", "b"], [("T-1", "a")]).is_empty()
  expect anchors_of(["a x", "a y"]) == ["a"]
}

test "a banner doesn't join different problems, even if one failure lacks it" {
  expect anchors_of(["FAILED a", "FAILED a", "FAILED b", "FAILED b"]) == ["a", "b"]
  expect anchors_of(["banner a", "banner a", "banner b", "banner b", "crash"]) == ["a", "b"]
}

test "a line that's in two groups doesn't join the failures that are left" {
  expect anchors_of(["end a", "end a", "end b", "end b", "end c", "end d"]) == ["a", "b"]
}

test "a line is boilerplate under two tickets, but not under one" {
  expect anchors_of(["x a", "x b"], [("T-1", "x"), ("T-2", "x")]).is_empty()
  expect anchors_of(["x a", "x b"], [("T-1", "x"), ("T-1", "x")]) == ["x"]
}

test "an error message counts for more than a suite's setup" {
  others = [("T-1", "p"), ("T-1", "q"), ("T-1", "r"), ("T-1", "s")]
  expect anchors_of(["setup KeyError", "setup KeyError", "setup panic", "setup panic"], others)
    == ["KeyError", "panic"]
}

test "a line stops counting the failures that have gone to another anchor" {
  // With the six unrelated failures, a starts ahead of b, and b ahead of c.
  expect anchors_of(["a b", "a b", "a", "a", "b c", "c", "u", "v", "w", "x", "y", "z"])
    == ["a", "c"]
}
