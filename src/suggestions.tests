fn suggestions_for(outputs: [[u8]]) -> List<Text> {
  shared = masking.masked_lines(outputs[0])
    .filter(line => outputs.all(output => masking.masked_lines(output).has(line)))
  suggest(shared, outputs).map(signature => "{signature}")
}

test "a suggestion is the longest stretch between the parts that differ" {
  expect suggestions_for(["job 1 ran out of memory at 0x10", "job 2 ran out of memory at 0x20"])
    == ["ran out of memory at"]
}

test "a number is kept if several failures agree on it, unless it leads the line" {
  expect suggestions_for(["03:00 got status 503", "03:00 got status 503"]) == ["got status 503"]
  expect suggestions_for(["03:00 got status 503"]) == ["got status"]
}

test "a suggestion doesn't begin with what's left of a prefix" {
  expect suggestions_for(["sshd[12]: bad host key"]) == ["bad host key"]
}

test "a temporary path is never kept" {
  expect suggestions_for(["no space in /tmp/a", "no space in /tmp/a"]) == ["no space in"]
}

test "a suggestion doesn't cross a color code, a control character or an invalid byte" {
  expect suggestions_for(["\u{1b}[31merror\u{1b}[0m: link failed"]) == ["link failed"]
  expect suggestions_for([concat(["bad", [each(0, 0xff)], "header byte"])]) == ["header byte"]
}

test "a long line gives a signature of a readable size" {
  expect suggestions_for(["z".repeat(999)]) == ["z".repeat(200)]
}

table Fragment | bytes: [u8] {
  word         | "word"
  space        | " "
  one          | "1"
  two          | "2"
  path         | "/tmp/x"
  color        | "\u{1b}[0m"
  half_of_char | [0xc3]
  other_half   | [0xa9]
  newline      | "\n"
}

// The second output is the first with some fragments changed, so that they often share lines.
test "every suggestion occurs in every output" (pairs: List<(Fragment, Fragment?)>) {
  first = pairs.flat_map(((fragment, _)) => fragment.bytes)
  second = pairs.flat_map(((fragment, other)) => (other else fragment).bytes)
  for signature in suggestions_for([first, second]) {
    expect first.contains(signature) and second.contains(signature)
  }
}
