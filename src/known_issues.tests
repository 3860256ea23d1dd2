fn pairs(text: Str) -> List<(Text, Text)> {
  parse(text).map(entry => ("{entry.ticket}", "{entry.signature}"))
}

test "entries keep the file's order, even when a ticket comes back" {
  expect pairs("A-1: one\nB-2: two\nA-1: three\n")
    == [("A-1", "one"), ("B-2", "two"), ("A-1", "three")]
}

test "comments and blank lines are skipped" {
  expect pairs("").is_empty()
  expect pairs("# A-1: one\n\n  \n#A-1: two\n#\n").is_empty()
  expect pairs("#1234: one") == [("#1234", "one")]
}

test "a signature is the rest of the line, whatever it holds" {
  expect pairs("A-1: #0  abort () at a.c:3: # x") == [("A-1", "#0  abort () at a.c:3: # x")]
  expect pairs("https://bugs.example/7: one") == [("https://bugs.example/7", "one")]
}

test "a byte-order mark, CR LF and surrounding blanks aren't part of an entry" {
  expect pairs("\u{feff}A-1:\t one \r\n  B-2: two\r\n") == [("A-1", "one"), ("B-2", "two")]
}

test "a byte-order mark means the same on any line" {
  above = each("", "# header\n")
  expect pairs("{above}\u{feff}A-1: one\n\u{feff}\u{feff}# two") == [("A-1", "one")]
  expect parse("{above}\u{feff}: one") fails InvalidLine { .. }
}

test "a line without a ticket or a signature is refused" {
  line = each("A-1", "A-1:", "A-1:one", ": one", "A 1: one", "connection refused")
  expect parse("# header\n{line}\n") fails InvalidLine { number: 2, .. }
}

test "an addition goes on a line of its own at the end, even for an old ticket" {
  addition = parse("A-1: new")
  expect with_entries("", addition) == "A-1: new\n"
  expect with_entries("A-1: a\nB-2: b\n", addition) == "A-1: a\nB-2: b\nA-1: new\n"
  expect with_entries("# no newline", addition) == "# no newline\nA-1: new\n"
  expect with_entries("B-2: b\r\n", addition) == "B-2: b\r\nA-1: new\r\n"
}

test "a signature is registered only once" {
  expect with_entries("A-1: a\n", parse("A-1: a\nB-2: b\nB-2: b")) == "A-1: a\nB-2: b\n"
  expect with_entries("A-1: a\n", parse("B-2: a")) fails AlreadyRegistered { .. }
  expect with_entries("", parse("A-1: a\nB-2: a")) fails AlreadyRegistered { .. }
}

test "a file that can't be read isn't added to" {
  expect with_entries("oops\n", parse("A-1: a")) fails InvalidLine { number: 1, .. }
}

test "what's added reads back after what was there" (ticket: Text, drawn: Text) {
  signature = each(drawn, "an old signature")
  additions = parse("{ticket}: {signature}") catch InvalidLine(_) { return }
  before = "OLD-1: an old signature"
  var expected = parse(before)
  for addition in additions { expected.push_unique(addition) }
  if Set.of(expected.map(entry => entry.signature)).size < expected.size {
    expect with_entries(before, additions) fails AlreadyRegistered { .. }
  } else {
    expect parse(with_entries(before, additions)) == expected
  }
}

// These make up files and drafts with every kind of line, and every way for the last one to end.
table Fragment | text: Str {
  entry        | "A-1: a"
  other_entry  | "B-2: b"
  ticket       | "C-3: "
  letter       | "c"
  colon        | ": "
  hash         | "#"
  digit        | "7"
  space        | " "
  mark         | "\u{feff}"
  line_feed    | "\n"
  return_only  | "\r"
  windows_end  | "\r\n"
}

// Returns the text without any fragment that would make it invalid.
fn valid_text(fragments: [Fragment]) -> Text {
  var text = ""
  for fragment in fragments {
    _ = parse("{text}{fragment.text}x: x") catch InvalidLine(_) { continue }
    text += fragment.text
  }

  _ = parse(text) catch InvalidLine(_) { return "{text}x: x" }
  text
}

test "whatever the file and the draft hold, the old entries are followed by the new" (
  file: List<Fragment>,
  draft: List<Fragment>,
) {
  (text, additions) = (valid_text(file), parse(valid_text(draft)))
  var expected = parse(text)
  for addition in additions {
    owner = expected.first_where(entry => entry.signature == addition.signature)?.ticket
    if owner is none {
      expected.push(addition)
    } else if owner != addition.ticket {
      expect with_entries(text, additions) fails AlreadyRegistered { .. }
      return
    }
  }

  expect parse(with_entries(text, additions)) == expected
}
