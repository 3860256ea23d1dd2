fn pairs(text: Str) -> List<(Text, Text)> {
  parse(text).map(entry => ("{entry.ticket}", "{entry.signature}"))
}

test "entries keep the file's order, even when a ticket comes back" {
  expect pairs("A-1: one\nB-2: two\nA-1: three\n")
    == [("A-1", "one"), ("B-2", "two"), ("A-1", "three")]
}

test "comments and blank lines are skipped" {
  expect pairs("").is_empty()
  expect pairs("# A-1: one\n\n  \n#A-1: two\n#\n").is_empty()
  expect pairs("#1234: one") == [("#1234", "one")]
}

test "a signature is the rest of the line, whatever it holds" {
  expect pairs("A-1: #0  abort () at a.c:3: # x") == [("A-1", "#0  abort () at a.c:3: # x")]
  expect pairs("https://bugs.example/7: one") == [("https://bugs.example/7", "one")]
}

test "a byte-order mark, CR LF and surrounding blanks aren't part of an entry" {
  expect pairs("\u{feff}A-1:\t one \r\n  B-2: two\r\n") == [("A-1", "one"), ("B-2", "two")]
}

test "a line without a ticket or a signature is refused" {
  line = each("A-1", "A-1:", "A-1:one", ": one", "A 1: one", "connection refused")
  expect parse("# header\n{line}\n") fails InvalidLine { number: 2, .. }
}
