// Reads XML as test runners write it. Text and attributes may hold control characters, which XML
// forbids, and keep their tabs and line ends. Anything else that's malformed is refused, though
// what the XML declaration and the DOCTYPE say isn't looked at.
import scan { Scanner }

pub data Element {
  name: Str,
  attributes: List<(Str, Text)>,
  text: Text = "",            // Just what's directly in it, decoded.
  children: List<Size> = [],  // Their positions among the document's elements.
}

// A missing attribute is the same as an empty one.
pub fn Element.attribute(self, name: Str) -> Str {
  claim if @attributes.any(((key, _)) => key == name) {
    @attributes.any(((key, value)) => key == name and value == result)
  } else {
    result == ""
  }

  at = @attributes.find_where(((key, _)) => key == name) else return ""
  @attributes[at].1
}

// An element's children begin after it, and belong to no other element.
pub spec fn is_tree(elements: [Element]) -> Bool {
  every parent, element in elements {
    every child in element.children {
      parent < child < elements.size
        and every other, rival in elements { other == parent or not rival.children.has(child) }
    }
  }
}

const blanks = ascii_set(" \t\r\n")
const text_ends = ascii_set("<&")
const value_ends = ascii_set("<&\"'")
const doctype_marks = ascii_set("<>[]\"'")
const entity_bytes = ascii_set_where(c => c is 'a'..='z' | 'A'..='Z' | '0'..='9' | '#')

fn expected(input: Scanner, what: Str) -> scan.ParseError {
  input.error(if input.is_at_end() { "it's cut short" } else { "expected {what}" })
}

fn skip(edit input: Scanner, markup: Str) {
  if not input.eat(markup) { fail expected(input, markup) }
}

// Returns what comes before `end`, and passes over both.
fn read_through(edit input: Scanner, end: Str) -> Str {
  before = input.eat_until_text(end)
  skip(edit input, end)
  before
}

// These ranges are from XML 1.0, section 2.3.
fn starts_name(c: Char) -> Bool {
  c is 'a'..='z' | 'A'..='Z' | '_' | ':'
    or Int(c) is 0xc0..=0xd6 | 0xd8..=0xf6 | 0xf8..=0x2ff | 0x370..=0x37d | 0x37f..=0x1fff
    or Int(c) is 0x200c..=0x200d | 0x2070..=0x218f | 0x2c00..=0x2fef | 0x3001..=0xd7ff
    or Int(c) is 0xf900..=0xfdcf | 0xfdf0..=0xfffd | 0x10000..=0xeffff
}

fn continues_name(c: Char) -> Bool {
  starts_name(c) or c is '0'..='9' | '-' | '.' or Int(c) is 0xb7 | 0x300..=0x36f | 0x203f..=0x2040
}

fn read_name(edit input: Scanner) -> Str {
  if not (input.peek() is some(first) and starts_name(first)) { fail expected(input, "a name") }
  input.eat_chars_while(continues_name)
}

// Returns what `&entity;` stands for.
fn character_of(entity: Str) -> Char? {
  if entity.strip_prefix("#") is some(number) {
    code = try if number.starts_with("x") {
      number.trim_prefix("x").parse_digits(16)
    } else {
      number.parse_digits(10)
    }

    return if code is 0xfffe | 0xffff { none } else { Char.of(try u32.of(code)) }
  }

  match entity {
    "lt" => '<'
    "gt" => '>'
    "amp" => '&'
    "quot" => '"'
    "apos" => '\''
    else => none
  }
}

// Begins after the &.
fn read_escape(edit input: Scanner) -> Char {
  entity = input.eat_while(entity_bytes)
  skip(edit input, ";")
  character_of(entity) else fail input.error("unknown escape &{entity};")
}

fn read_value(edit input: Scanner, quote: Str) -> Text {
  var value = ""
  loop {
    value.add(input.eat_until_one_of(value_ends))
    if input.eat(quote) { return value }
    if input.eat("&") {
      value.push_char(read_escape(edit input))
    } else if input.eat("\"") {
      value.add("\"")
    } else if input.eat("'") {
      value.add("'")
    } else {
      fail expected(input, quote)
    }
  }
}

fn read_attributes(edit input: Scanner) -> List<(Str, Text)> {
  var attributes = List<(Str, Text)>()
  while not input.eat_while(blanks).is_empty() and input.peek() is some(c) and starts_name(c) {
    name = read_name(edit input)
    input.skip_while(blanks)
    skip(edit input, "=")
    input.skip_while(blanks)
    quote = if input.rest.starts_with("'") { "'" } else { "\"" }
    skip(edit input, quote)
    attributes.push((name, read_value(edit input, quote)))
  }

  if attributes.size > 1 and Set.of(attributes.map(((name, _)) => name)).size < attributes.size {
    fail input.error("an attribute is given twice")
  }

  attributes
}

// Begins after the <. Adds the element, and returns whether it's open, unlike <a/>.
fn read_start_tag(edit input: Scanner, edit elements: List<Element>) -> Bool {
  name = read_name(edit input)
  elements.push(Element { name, attributes: read_attributes(edit input) })
  is_open = not input.eat("/")
  skip(edit input, ">")
  is_open
}

fn skip_end_tag(edit input: Scanner, name: Str) {
  if input.eat_chars_while(continues_name) != name { fail expected(input, "</{name}>") }
  input.skip_while(blanks)
  skip(edit input, ">")
}

// Passes over a comment or a processing instruction, and returns whether one came next.
fn skip_remark(edit input: Scanner) -> Bool {
  if input.eat("<!--") {
    _ = read_through(edit input, "--")
    skip(edit input, ">")
    return true
  }

  if not input.eat("<?") { return false }
  if read_name(edit input).equals_no_case_ascii("xml") {
    fail input.error("<?xml can only begin the file")
  }

  if input.eat_while(blanks).is_empty() {
    skip(edit input, "?>")
  } else {
    _ = read_through(edit input, "?>")
  }

  true
}

fn skip_remarks_and_blanks(edit input: Scanner) {
  input.skip_while(blanks)
  while skip_remark(edit input) { input.skip_while(blanks) }
}

// Only finds the end. That's the first > outside quotes, remarks and the declarations in [ and ].
fn skip_doctype(edit input: Scanner) {
  var is_in_brackets = false
  loop {
    _ = input.eat_until_one_of(doctype_marks)
    if is_in_brackets and skip_remark(edit input) { continue }
    mark = input.next() else fail expected(input, ">")
    match mark {
      '"' | '\'' => _ = read_through(edit input, "{mark}")
      '[' | ']' => is_in_brackets = mark == '['
      '>' if not is_in_brackets => return
      '<' if not is_in_brackets => fail input.error("expected the DOCTYPE's end")
      else => {}
    }
  }
}

// Passes over all that comes before the root's name.
fn skip_prolog(edit input: Scanner) {
  _ = input.eat("\u{feff}")
  if input.rest.get("<?xml".size) is some(byte) and blanks.has(byte) and input.eat("<?xml") {
    _ = read_attributes(edit input)
    skip(edit input, "?>")
  }

  skip_remarks_and_blanks(edit input)
  if input.eat("<!DOCTYPE") {
    skip_doctype(edit input)
    skip_remarks_and_blanks(edit input)
  }

  skip(edit input, "<")
}

// Reads the root and all that's in it. Elements may nest to any depth, so this doesn't recurse.
fn read_root(edit input: Scanner) -> List<Element> {
  claim if succeeds { is_tree(result) }

  var elements = List<Element>(), open = List<Size>()
  if read_start_tag(edit input, edit elements) { open.push(0) }
  while open.last() is some(current) {
    invariant is_tree(elements) and every position in open { position < elements.size }

    text = input.eat_until_one_of(text_ends)
    if text.contains("]]>") { fail input.error("]]> is outside CDATA") }
    elements[current].text.add(text)

    if input.eat("&") {
      elements[current].text.push_char(read_escape(edit input))
    } else if input.eat("<![CDATA[") {
      elements[current].text.add(read_through(edit input, "]]>"))
    } else if input.eat("</") {
      skip_end_tag(edit input, elements[current].name)
      _ = open.pop()
    } else if not skip_remark(edit input) {
      skip(edit input, "<")
      child = elements.size
      if read_start_tag(edit input, edit elements) { open.push(child) }
      elements[current].children.push(child)
    }
  }

  elements
}

// Returns the elements in the order in which they begin.
pub fn parse(document: Str) -> List<Element> {
  claim never panics
  claim if succeeds { is_tree(result) }

  var input = scan.new(document)
  for noncharacter in ["\u{fffe}", "\u{ffff}"] {
    if document.find_bytes(noncharacter) is some(at) {
      fail input.error_at(at, "XML has no such character")
    }
  }

  skip_prolog(edit input)
  elements = read_root(edit input)
  skip_remarks_and_blanks(edit input)
  if not input.is_at_end() { fail input.error("expected nothing after the root") }
  elements
}

// Returns the root's name, whatever comes after it, or none if the file breaks or ends first. The
// file may be in UTF-16, or in any encoding that extends ASCII.
pub fn root_name(contents: [u8]) -> Text? {
  claim never panics

  document = match contents {
    [0xff, 0xfe, ..] => Text.from_utf16(contents.chunks(2).filter_map(unit => unit.le16(0)))
    [0xfe, 0xff, ..] => Text.from_utf16(contents.chunks(2).filter_map(unit => unit.be16(0)))
    else => contents.utf8_lossy()
  }

  var input = scan.new(document)
  skip_prolog(edit input) catch _ { return none }
  name = read_name(edit input) catch _ { return none }

  // The tag has to go on, or "<testsu" would pass for another root.
  input.skip_while(blanks)
  next = try input.peek()
  if next is '>' | '/' or starts_name(next) { name } else { none }
}
