fn night() -> List<Failure> {
  [
    Failure { path: "a", output: "disk 1 is full\n\tat save(Disk.java:7)\nonly in a\n".bytes },
    Failure { path: "b", output: "disk 2 is full\n\tat save(Disk.java:7)\n".bytes },
    Failure { path: "c", output: "unrelated\n".bytes },
  ]
}

fn first_group(failures: [Failure]) -> Group { triage.run([], failures).groups[0] }

fn read_lines(draft: Str) -> List<Text> {
  read(draft, first_group(night()), night()).map(entry => entry.line())
}

test "the template has the group, the suggestions and a sample" {
  expect template(1, first_group(night()), night()) == """
    # Group 1 (2 failures)
    #   a
    #   b
    #
    # Replace TICKET with the ticket's name, and edit the signature. It's searched for exactly
    # as it's written. Each line that isn't a comment is added. To add nothing, quit without saving.

    TICKET: is full
    # TICKET: at save(Disk.java:7)

    # The end of a:
    # | disk 1 is full
    # | \tat save(Disk.java:7)
    # | only in a

    """
}

test "a large group's template lists only its first failures" {
  failures = List.filled_by(12, index => Failure { path: "t{index}", output: "boom".bytes })
  expect template(1, first_group(failures), failures).contains("#   t9\n#   and 2 more\n")
}

test "the count of those that aren't listed has its comma" {
  failures = List.filled(1010, Failure { path: "t", output: "boom".bytes })
  expect template(1, first_group(failures), failures).contains("#   and 1,000 more\n")
}

test "a draft may add several signatures, or none, and they may cover part of the group" {
  expect read_lines("# nothing\n").is_empty()
  expect read_lines("A-1: is full\nB-2: only in a") == ["A-1: is full", "B-2: only in a"]
}

test "a repeated line counts once" {
  expect read_lines("A-1: is full\nA-1: is full") == ["A-1: is full"]
}

test "a draft that wouldn't label any of the group is refused" {
  expect read_lines("is full") fails Problem.not_an_entry("is full")
  expect read_lines("TICKET: is full") fails Problem.no_ticket("is full")
  expect read_lines("A-1: disk <n> is full") fails Problem.never_occurs("disk <n> is full")
  expect read_lines("A-1: is full\nA-1: unrelated") fails Problem.never_occurs("unrelated")
}

test "a pasted line is quoted at the top of the draft that's opened again" {
  failures = [Failure { path: "a", output: "KeyError: 'user'\n".bytes }]
  draft = "A-1: Key\nKeyError: 'user'\n"
  expect read(draft, first_group(failures), failures) fails problem
    and with_problem(draft, problem) == """
      # NOT ADDED: this is just a failure's output, so put a ticket's name in front of it: KeyError: 'user'
      {draft}
      """
}

test "naming the ticket is enough unless it was printed too, and no output or name adds an entry" (
  name: Text,
  printed: List<u8>,
  has_ticket: Bool,
) {
  output = concat([if has_ticket { "A-1: " } else { "" }, printed])
  failures = [Failure { path: name, output }]
  group = first_group(failures)
  draft = template(1, group, failures).replace("\nTICKET: ", "\nA-1: ")
  best = suggestions.suggest(group.shared, [output[..]]).first_items(1).list()
  if best is [signature] and output.contains("A-1: {signature}") {
    expect read(draft, group, failures) fails Problem.pasted(line) and line == "A-1: {signature}"
  } else {
    expect read(draft, group, failures).map(entry => entry.signature) == best
  }
}

table Name  | text: Str {
  key_error | "KeyError"
  ticket    | "NET-12"
}

table Gap | text: Str {
  space   | " "
  spaces  | "  "
  tab     | "\t"
}

data Spelling { name: Name, gap: Gap }

fn Spelling.line(self) -> Text { "{@name.text}:{@gap.text}'user'" }

// The first two failures are the group. Any of the three may print a line within one of its own.
test "a line is refused exactly if a member printed it, as it's typed or as it would be saved" (
  typed: Spelling,
  printed: [Spelling?; 3],
  is_padded: Bool,
) {
  failures = printed.map(spelling => Failure {
    path: "test",
    output: "no 'user'\n> {spelling?.line() else ""}!\n".bytes,
  })

  group = Group { members: [0, 1], shared: [] }
  line = if is_padded { "\u{feff} {typed.line()} \r" } else { typed.line() }
  draft = "# A comment\nA-1: no\n\n{line}\n"
  saved = Spelling { ..typed, gap: :space }
  if printed[..2].any(spelling => spelling == typed or spelling == saved) {
    expect read(draft, group, failures) fails problem
      and problem.message().ends_with("in front of it: {typed.line()}")
  } else {
    expect read(draft, group, failures).map(entry => entry.line()) == ["A-1: no", saved.line()]
  }
}
