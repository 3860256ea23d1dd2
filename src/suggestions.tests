fn suggestions_for(outputs: [[u8]]) -> List<Text> {
  shared = masking.masked_lines(outputs[0])
    .filter(line => outputs.all(output => masking.masked_lines(output).has(line)))
  suggest(shared, outputs).map(signature => "{signature}")
}

test "a suggestion is the longest stretch between the parts that differ" {
  expect suggestions_for(["job 1 ran out of memory at 0x10", "job 2 ran out of memory at 0x20"])
    == ["ran out of memory at"]
}

test "a number is kept if several failures agree on it, unless it leads the line" {
  expect suggestions_for(["03:00 got status 503", "03:00 got status 503"]) == ["got status 503"]
  expect suggestions_for(["03:00 got status 503"]) == ["got status"]
}

test "a suggestion doesn't begin with what's left of a prefix" {
  expect suggestions_for(["sshd[12]: bad host key"]) == ["bad host key"]
}

test "a temporary path is never kept" {
  expect suggestions_for(["no space in /tmp/a", "no space in /tmp/a"]) == ["no space in"]
}

test "a suggestion doesn't cross a color code, a control character or an invalid byte" {
  expect suggestions_for(["\u{1b}[31merror\u{1b}[0m: link failed"]) == ["link failed"]
  expect suggestions_for([concat(["bad", [each(0, 0xff)], "header byte"])]) == ["header byte"]
}

test "a failure that prints a mask's own text gets no wrong suggestion, whichever comes first" {
  (literal, colored) = ("job <n> lost its lock", "job 5 lost \u{1b}[1mits lock")
  expect suggestions_for([literal, colored]).is_empty()
  expect suggestions_for([colored, literal]).is_empty()
}

test "a long line gives a signature of a readable size" {
  expect suggestions_for(["z".repeat(999)]) == ["z".repeat(200)]
}

table Fragment | bytes: [u8] {
  word         | "word"
  space        | " "
  one          | "1"
  two          | "2"
  path         | "/tmp/x"
  color        | "\u{1b}[0m"
  half_of_char | [0xc3]
  other_half   | [0xa9]
  newline      | "\n"
}

// The second output is the first with some fragments changed, so that they often share lines.
test "every suggestion occurs in every output" (pairs: List<(Fragment, Fragment?)>) {
  first = pairs.flat_map(((fragment, _)) => fragment.bytes)
  second = pairs.flat_map(((fragment, other)) => (other else fragment).bytes)
  for signature in suggestions_for([first, second]) {
    expect first.contains(signature) and second.contains(signature)
  }
}

table Margin     | text: Str {
  bare           | ""
  spaces         | "    "
  tab            | "\t"
  color          | "\u{1b}[31m"
  colored_spaces | " \u{1b}[38:5:196m\u{1b}(B "
}

// One way to print a line. Grouping takes no notice of any of this.
data Look { left: Margin, right: Margin, worker: u16 }

fn Look.printed(self, line: Str) -> List<u8> {
  concat([@left.text, line.replace("<n>", "{@worker}"), @right.text, "\n"])
}

test "what's around a line doesn't change its suggestion" (first: Look, others: List<Look>) {
  line = each("Error: db is down", "<n> got status 503 from the db", "job <n> left /tmp/a behind")
  looks = [first] + others
  bare = looks.map(look => Look { ..look, left: :bare, right: :bare }.printed(line))
  expected = suggestions_for(bare.map(output => output[..]))
  outputs = looks.map(look => look.printed(line))
  expect expected.size == 1 and suggestions_for(outputs.map(output => output[..])) == expected
}

const message = "the worker lost its lock"

type Spot = Int where 0 <= it <= message.size
type Spots = List<Spot> where it.size <= 3

fn colored_message(spots: [Spot]) -> Text {
  var line = "{message}"
  for spot in reverse spots.sorted() { line.insert(spot, "\u{1b}[1;31m") }
  line
}

test "the suggestion is the longest part of a message that every failure has, whatever its color" (
  first: (Look, Spots),
  second: (Look, Spots),
  third: (Look, Spots),
) {
  outputs =
    [first, second, third].map(((look, spots)) => look.printed("[<n>] {colored_message(spots)}"))
  var longest = 0
  for start in 0..message.size {
    for end in start..=message.size {
      part = message[start..end].trim()
      if outputs.all(output => output.contains(part)) { longest = max(longest, part.size) }
    }
  }

  expect suggestions_for(outputs.map(output => output[..])) is [best]
    and best.size == longest
    and outputs.all(output => output.contains(best))
}

test "color loses nothing if the failure prints the line again without it" (spots: Spots) {
  expect suggestions_for(["{colored_message(spots)}\n{message}", message]) == [message]
}
