// What Python's unittest prints.
fn traceback(test: Str, error: Str) -> Failure {
  (heading, count) = if error.starts_with("Assertion") {
    ("FAIL", "failures")
  } else {
    ("ERROR", "errors")
  }

  output = """
    {heading}: {test} (suite.{test})
    Traceback (most recent call last):
      File "suite.py", line 12, in {test}
    {error}
    Ran 1 test in 0.001s
    FAILED ({count}=1)
    """
  Failure { path: test, output: output.bytes }
}

test "tracebacks are grouped and shown by their messages" {
  groups = run(
    [],
    [
      traceback("test_a", "AssertionError: 200 != 503"),
      traceback("test_b", "AssertionError: 200 != 404"),
      traceback("test_c", "AssertionError: 'a' not found in 'b'"),
      traceback("test_d", "  raise exceptions[0]\nConnectionRefusedError: [Errno 111]"),
      traceback("test_e", "  raise exceptions[0]\nConnectionRefusedError: [Errno 111]"),
      traceback("test_f", "KeyError: 'user'"),
    ],
  ).groups
  expect groups.map(group => group.members) == [[0, 1], [3, 4], [2], [5]]
  expect groups.map(group => group.shared[0]) == [
    "AssertionError: <n> != <n>",
    "ConnectionRefusedError: [Errno <n>]",
    "AssertionError: 'a' not found in 'b'",
    "KeyError: 'user'",
  ]
}

test "failures that differ only in an address after a number are one group" {
  ids = ["550e8400-e29b-41d4-a716-446655440000", "f47ac10b-58cc-4372-a567-0e02b2c3d479"]
  failures = ids.map(id => Failure { path: id, output: "GET /api/v1/{id} timed out".bytes })
  expect run([], failures).groups.map(group => group.members) == [[0, 1]]
}

test "an error that every failure has still groups them when a few share other lines" {
  chatter = ["slow fixture", "slow fixture", "cached image", "cached image", "p", "q", "r", "s"]
  failures = chatter.map(line => Failure {
    path: line,
    output: "{line}\nConnectionError: the database is down".bytes,
  })

  expect run([], failures).groups[0].members == [4, 5, 6, 7]
}

// Lines that a failure may print without their being its error.
table Chatter | text: Str {
  fixture     | "slow fixture"
  image       | "cached image"
  retry       | "retrying after a timeout"
  frame       | "at Suite.setUp"
  heading     | "FAILED suite"
  first_name  | "RUN login"
  second_name | "RUN logout"
  third_name  | "RUN search"
}

table Message | text: Str {
  python      | "ConnectionError: the database is down"
  java        | "java.io.IOException: Broken pipe"
  go          | "panic: nil map"
}

type Chatters = List<Chatter> where it.size <= 2

test "two failures with the same error message are never both left alone" (
  most: Message,
  outage: List<Chatters>,
  others: List<(Message, Chatters)>,
) {
  night = outage.map(lines => (most, lines)) + others.first_items(2)
  failures = night.map(((message, lines)) => Failure {
    path: "test",
    output: "{lines.map(line => line.text).join("\n")}\n{message.text}".bytes,
  })

  alone = run([], failures).groups.filter(group => group.members.size == 1)
  expect Set.of(alone.map(group => night[group.members[0]].0)).size == alone.size
}

table Code | text: Str {
  red      | "\u{1b}[1;31m"
  reset    | "\u{1b}[m"
  colons   | "\u{1b}[38:5:196m"
  erase    | "\u{1b}[K"
  charset  | "\u{1b}(B"
}

table Event | text: Str {
  open      | "cannot open /tmp/kqzv.txt"
  reopen    | "cannot open /tmp/wmhr.txt"
  refused   | "refused by 10.0.0.1:5432"
  route     | "no route to fe80::1c"
  crash     | "  Error: bad 0x7f at deadbeef01"
  quoted    | `"wrote /tmp/a\nKeyError"`
  blank     | ""
}

type Events = List<Event> where it.size <= 3
type Codes = List<(Code, u8)> where it.size <= 6

// A code may go anywhere, even inside an earlier one.
fn failure_with(events: [Event], codes: [(Code, u8)]) -> Failure {
  var output = events.map(event => event.text).join("\n")
  for (code, spot) in codes { output.insert(Int(spot) % (output.size + 1), code.text) }
  Failure { path: "test", output: output.bytes }
}

test "color changes no group, and none of a group's lines" (night: List<(Events, Codes)>) {
  expect run([], night.map(((events, codes)) => failure_with(events, codes)))
    == run([], night.map(((events, _)) => failure_with(events, [])))
}
