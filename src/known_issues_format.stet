// What a file of known issues means, for the claims, and the lemmas about adding a line to it.
part of known_issues

// A line without the blanks around it, or byte-order marks before it.
spec fn content(line: [u8]) -> [u8] {
  decreases line.size

  bare = line.trim()
  if bare.starts_with("\u{feff}") { content(bare[3..]) } else { bare }
}

spec fn is_skipped(line: [u8]) -> Bool {
  line.size == 0 or (line[0] == '#' and not (line.size > 1 and line[1].is_digit()))
}

// Takes all of a file's lines, and returns those that aren't blank or comments.
spec fn kept(lines: [List<u8>]) -> [List<u8>] {
  lines.map(line => content(line)).filter(line => not is_skipped(line))
}

pub spec fn entry_lines(text: [u8]) -> [List<u8>] { kept(text.parts('\n')) }

// The first word is a name and a colon, and there's more after it.
spec fn is_entry(line: [u8]) -> Bool {
  end = line.word_end(0)
  2 <= end < line.size and line[end - 1] == ':'
}

spec fn spells(line: [u8], entry: Entry) -> Bool {
  end = line.word_end(0)
  is_entry(line)
    and entry.ticket.bytes == line[..end - 1]
    and entry.signature.bytes == line[end..].trim()
}

spec fn spell_all(lines: [List<u8>], entries: [Entry]) -> Bool {
  lines.size == entries.size and every at in 0..lines.size { spells(lines[at], entries[at]) }
}

pub spec fn is_valid(text: [u8]) -> Bool {
  every line in entry_lines(text) { is_entry(line) }
}

// These are the text's entries: all of them, in order, and nothing else.
pub spec fn registers(text: [u8], entries: [Entry]) -> Bool {
  spell_all(entry_lines(text), entries)
}

spec fn is_line_end(bytes: [u8]) -> Bool { bytes == "\n" or bytes == "\r\n" }

proof fn lines_join(above: [u8], below: [u8]) {
  claim entry_lines(above + ['\n'] + below) == entry_lines(above) + entry_lines(below)

  parts_join(above, '\n', below)
}

proof fn a_return_is_trimmed(line: [u8]) { claim (line + ['\r']).trim() == line.trim() }

proof fn a_last_return_changes_nothing(text: [u8]) {
  decreases text.size
  claim entry_lines(text + ['\r']) == entry_lines(text)

  if text.find('\n') is some(at) {
    lines_join(text[..at], text[at + 1..])
    lines_join(text[..at], text[at + 1..] + ['\r'])
    a_last_return_changes_nothing(text[at + 1..])
  } else {
    a_return_is_trimmed(text)
    prove content(text + ['\r']) == content(text)
  }
}

proof fn ending_a_line_changes_nothing(text: [u8], line_end: [u8]) {
  require is_line_end(line_end)
  claim entry_lines(text + line_end) == entry_lines(text)

  prove entry_lines([]) == []

  lines_join(text, [])
  lines_join(text + ['\r'], [])
  a_last_return_changes_nothing(text)
}

spec fn written(entry: Entry) -> [u8] { entry.ticket.bytes + ": ".bytes + entry.signature.bytes }

proof fn an_entry_reads_back(entry: Entry) {
  claim entry_lines(written(entry)) == [written(entry)] and spells(written(entry), entry)

  spec line = written(entry)
  spec end = entry.ticket.size + 1
  parts_one(line, '\n')
  prove line.trim() == line
  prove not line.starts_with("\u{feff}")
  prove content(line) == line
  prove not is_skipped(line)
  prove line.word_end(0) == end
  prove line[end..] == [' '] + entry.signature.bytes
}

// This needs the text to end with a whole line. Otherwise the two lines would be glued together.
proof fn a_new_line_adds_its_entry(text: [u8], entries: [Entry], entry: Entry, line_end: [u8]) {
  require registers(text, entries), is_line_end(line_end)
  require text.size == 0 or text[text.size - 1] == '\n'
  claim registers(text + written(entry) + line_end, entries + [entry])

  an_entry_reads_back(entry)
  ending_a_line_changes_nothing(text + written(entry), line_end)
  prove entry_lines([]) == []
  if text.size > 0 {
    spec above = text[..text.size - 1]
    ending_a_line_changes_nothing(above, ['\n'])

    // The old lines and the new one are read apart, because a line feed is between them.
    lines_join(above, written(entry))
  }
}

proof fn entries_are_unique(text: [u8], entries: [Entry]) {
  require registers(text, entries)
  claim is_valid(text)
  claim every others: List<Entry> {
    if registers(text, others) { others == entries }
  }
}
