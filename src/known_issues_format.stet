// What a file of known issues means, for the claims, and the lemmas about adding a line to it.
part of known_issues

// A line without the blanks around it, or byte-order marks before it.
spec fn content(line: [u8]) -> [u8] {
  decreases line.size

  bare = line.trim()
  if bare.starts_with("\u{feff}") { content(bare[3..]) } else { bare }
}

spec fn is_skipped(line: [u8]) -> Bool {
  line.size == 0 or (line[0] == '#' and not (line.size > 1 and line[1].is_digit()))
}

// Takes all of a file's lines, and returns those that aren't blank or comments.
spec fn kept(lines: [List<u8>]) -> [List<u8>] {
  lines.map(line => content(line)).filter(line => not is_skipped(line))
}

spec fn entry_lines(text: [u8]) -> [List<u8>] { kept(text.parts('\n')) }

// The first word is a name and a colon, and there's more after it.
spec fn is_entry(line: [u8]) -> Bool {
  end = line.word_end(0)
  2 <= end < line.size and line[end - 1] == ':'
}

spec fn spells(line: [u8], entry: Entry) -> Bool {
  end = line.word_end(0)
  is_entry(line)
    and entry.ticket.bytes == line[..end - 1]
    and entry.signature.bytes == line[end..].trim()
}

spec fn spell_all(lines: [List<u8>], entries: [Entry]) -> Bool {
  lines.size == entries.size and every at in 0..lines.size { spells(lines[at], entries[at]) }
}

pub spec fn is_valid(text: [u8]) -> Bool {
  every line in entry_lines(text) { is_entry(line) }
}

// These are the text's entries: all of them, in order, and nothing else.
pub spec fn registers(text: [u8], entries: [Entry]) -> Bool {
  spell_all(entry_lines(text), entries)
}
