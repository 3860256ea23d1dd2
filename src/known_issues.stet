// The file of known issues. Each line is `TICKET: signature`, a comment or blank, and the order of
// the lines is the order in which the signatures were registered.

part known_issues_format

const byte_order_mark = "\u{feff}"

// The start of a line, before its colon. These two types allow only what reads back unchanged.
pub type Ticket = Text where is_ticket(it)

// An empty signature would occur in every output.
pub type Signature = Text where not it.is_empty() and not it.has('\n') and it == it.trim()

const blanks = ascii_set(" \t\n\r\u{c}")

fn is_ticket(name: Str) -> Bool {
  not name.is_empty()
    and name.find_in(blanks) is none
    and not is_comment(name)
    and not name.starts_with(byte_order_mark)
}

pub data Entry { ticket: Ticket, signature: Signature }

pub fn Entry.line(self) -> Text { "{@ticket}: {@signature}" }

pub data InvalidLine { number: Int, text: Text }

// `#1234: out of memory` is an entry, since many trackers name their tickets that way.
fn is_comment(line: Str) -> Bool {
  rest = line.strip_prefix("#") else return false
  not (rest.get(0) is some(next) and next.is_digit())
}

fn parse_entry(line: Str) -> Entry? {
  proved require line.bytes == line.bytes.trim()
    and not line.has('\n')
    and not is_skipped(line.bytes)
    and not line.starts_with(byte_order_mark)
  claim if result is some(entry) { spells(line.bytes, entry) } else { not is_entry(line.bytes) }

  first_word = line[..line.find_in(blanks) else line.size]
  ticket = try Ticket.of(try first_word.strip_suffix(":"))
  signature = try Signature.of(line[first_word.size..].trim())
  Entry { ticket, signature }
}

// A byte-order mark is dropped from any line, so that a line means the same wherever it stands.
fn trimmed(line: Str) -> Str {
  claim result.bytes == content(line.bytes)
  claim result.bytes == result.bytes.trim() and not result.starts_with(byte_order_mark)
  claim if not line.has('\n') { not result.has('\n') }

  var rest = line.trim()
  while rest.strip_prefix(byte_order_mark) is some(after) {
    invariant content(rest.bytes) == content(line.bytes) and rest.bytes == rest.bytes.trim()

    rest = after.trim()
  }

  rest
}

// Returns the lines that were meant as entries, whether or not they're well formed.
pub fn uncommented_lines(text: Str) -> List<Text> {
  claim result.map(line => line.bytes) == entry_lines(text.bytes)

  var lines = List<Text>()
  for index, untrimmed in text.split('\n').list() {
    invariant lines.map(line => line.bytes) == kept(text.bytes.parts('\n')[..index])

    line = trimmed(untrimmed)
    if not line.is_empty() and not is_comment(line) { lines.push(line) }
  }

  lines
}

// Returns the entries in the order in which they were registered.
pub fn parse(text: Str) -> List<Entry> {
  claim succeeds == is_valid(text.bytes)
  claim if succeeds { registers(text.bytes, result) }

  var entries = List<Entry>()
  for index, untrimmed in text.split('\n').list() {
    invariant spell_all(kept(text.bytes.parts('\n')[..index]), entries)

    line = trimmed(untrimmed)
    if line.is_empty() or is_comment(line) { continue }
    entry = parse_entry(line) else fail InvalidLine { number: index + 1, text: line }
    entries.push(entry)
  }

  entries
}

// The earlier entry would always win, so the later one would label nothing.
pub data AlreadyRegistered { earlier: Entry }

// The old entries come first, as they were. Then come the additions, and nothing else.
pub spec fn extends(after: [Entry], before: [Entry], additions: [Entry]) -> Bool {
  before.is_prefix_of(after)
    and (every addition in additions { after.has(addition) })
    and every at in before.size..after.size { additions.has(after[at]) }
}

// Returns the file's text with the additions at its end, apart from any that it has already.
pub fn with_entries(text: Str, additions: [Entry]) -> Text {
  // What's registered stays as it is, and keeps its precedence.
  claim if succeeds { text.bytes.is_prefix_of(result.bytes) }
  claim if succeeds {
    every addition in additions {
      parse(text).has(addition) or result.contains(addition.line())
    }
  }

  // The same goes for the entries, when the new text is read.
  claim if succeeds { is_valid(text.bytes) and is_valid(result.bytes) }
  claim if succeeds and parse(text) returns before and parse(result) returns after {
    extends(after, before, additions)
  }

  // A sound file is always added to, unless another ticket has the signature.
  claim if parse(text) returns before {
    succeeds or any addition in additions {
      any rival in before + additions {
        rival.signature == addition.signature and rival.ticket != addition.ticket
      }
    }
  }

  line_end = if text.contains("\r\n") { "\r\n" } else { "\n" }
  var entries = parse(text), updated = "{text}"
  spec registered = entries
  for done, addition in additions {
    invariant registers(updated.bytes, entries) and extends(entries, registered, additions[..done])

    if entries.first_where(entry => entry.signature == addition.signature) is some(earlier) {
      if earlier.ticket == addition.ticket { continue }
      fail AlreadyRegistered { earlier }
    }

    spec old_text = updated.bytes
    if not updated.is_empty() and not updated.ends_with("\n") { updated.add(line_end) }
    proof ending_a_line_changes_nothing(old_text, line_end.bytes)
    proof a_new_line_adds_its_entry(updated.bytes, entries, addition, line_end.bytes)
    updated.add("{addition.line()}{line_end}")
    entries.push(addition)
  }

  proof entries_are_unique(updated.bytes, entries)
  updated
}
