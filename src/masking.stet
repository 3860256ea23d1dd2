// Hides the parts of an output line that change from run to run, so that lines can be compared.
import system
import ./colors

part masking_ipv6, masking_rules

pub table Kind | mask: Str {
  literal      | ""
  number       | "<n>"  // Addresses too, since some can't be told from numbers.
  temp_path    | "<tmp>"
}

// A stretch of a line, as it was printed but for its color.
pub data Piece { kind: Kind, bytes: [u8] }

const line_ends = ascii_set("\r\n")
const digits = ascii_set_where(c => c is '0'..='9')
const hex_digits = ascii_set("0123456789abcdefABCDEF")
const value_joiners = ascii_set(".,:+-/")
const delimiters = "\"'`()[]\{}<>,;:=|"
const path_ends = ascii_set_where(c => c <= ' ' or delimiters.bytes.has(c))
const path_bytes = ascii_set_where(c => not path_ends.has(c))

const uuid_shape = "xxxxxxxx-xxxx-xxxx-xxxx-xxxxxxxxxxxx"
const mac_shape = "xx:xx:xx:xx:xx:xx"
const windows_mac_shape = "xx-xx-xx-xx-xx-xx"
const min_hash_size = 7  // Git's short hashes are this long.
const temp_folders: List<Text> = ["/tmp/", "/temp/", "/var/folders/", "/dev/shm/"]
const windows_temp_folders: List<Text> = [`\tmp\`, `\temp\`, `\tmp/`, `\temp/`]

fn is_in_word(line: [u8], at: Int) -> Bool {
  line.get(at) is some(byte) and (byte.is_letter() or byte.is_digit())
}

fn is_in(line: [u8], at: Int, set: AsciiSet) -> Bool {
  line.get(at) is some(byte) and set.has(byte)
}

// Quoted text, as in a JSON log, has these in place of its line ends and tabs.
fn starts_with_escape(rest: [u8]) -> Bool { rest is ['\\', 'n' | 'r' | 't', ..] }

// In `\Temp\new`, the \n is no escape, since quoted text would have doubled the first backslash.
fn has_windows_temp_folder(path: [u8]) -> Bool {
  if not path.has('\\') { return false }
  plain = path.lower_ascii().replace(`\\`, "/")
  windows_temp_folders.any(folder => plain.contains(folder))
}

// Alphabets take two bytes for a letter in UTF-8. Chinese, Thai and most punctuation take more.
fn is_in_letter(byte: u8) -> Bool { byte is 0x80..=0xbf | 0xc3..=0xdf }

// Returns where the bytes that could be a path's end.
fn path_end(rest: [u8], from: Int, has_escapes: Bool, allows_letters: Bool) -> Int {
  proved require 0 <= from <= rest.size
  claim from <= result <= rest.size and every at in from..result {
    (path_bytes.has(rest[at]) or (allows_letters and is_in_letter(rest[at])))
      and if has_escapes and starts_with_escape(rest[at..]) { at > 0 and rest[at - 1] == '\\' }
  }

  claim has_escapes or not is_in(rest, result, path_bytes)

  var end = from
  while rest.get(end) is some(byte)
      and (path_bytes.has(byte) or (allows_letters and is_in_letter(byte)))
      and not (has_escapes and starts_with_escape(rest[end..])) {
    end += if rest[end..].starts_with(`\\`) { 2 } else { 1 }
  }

  end
}

// Each function below returns the size of what it looks for, if `rest` begins with that.

// Chinese and Japanese put no blank between a path and the words around it. So a path begins and
// ends with ASCII, and only the folders below the temporary one may have letters such as é or ж.
fn temp_path_size(rest: [u8], is_after_escape: Bool) -> Int? {
  claim if result is some(size) { 0 < size <= rest.size and is_temp_path(rest[..size]) }

  // Looking ahead after every escape would take quadratic time, and the word's start has done so.
  has_escapes = is_after_escape or not has_windows_temp_folder(rest[..rest.skip(0, path_bytes)])
  start = rest[..path_end(rest, 0, has_escapes, allows_letters: false)]
  if not start.has('/') and not start.has('\\') { return none }
  plain = concat(["/", start.lower_ascii().replace("\\", "/")])
  if not temp_folders.any(folder => plain.contains(folder)) { return none }
  word = rest[..path_end(rest, start.size, has_escapes, allows_letters: true)]
  last_slash = try word.find_last_where(byte => byte is '/' | '\\')
  word.skip(last_slash, path_bytes)
}

// In a shape, x stands for any hexadecimal digit.
fn shape_size(rest: [u8], shape: Str) -> Int? {
  claim if result is some(size) {
    size == shape.size and size <= rest.size and every at in 0..size {
      if shape[at] == 'x' { is_hex(rest[at]) } else { rest[at] == shape[at] }
    }
  }

  for at, expected in shape.bytes {
    byte = try rest.get(at)
    is_match = if expected == 'x' { hex_digits.has(byte) } else { byte == expected }
    if not is_match { return none }
  }

  if is_in_word(rest, shape.size) { none } else { shape.size }
}

fn pointer_size(rest: [u8]) -> Int? {
  claim if result is some(size) { 0 < size <= rest.size and is_pointer(rest[..size]) }

  if not rest.first_items(2).equals_no_case_ascii("0x") { return none }
  end = rest.skip(2, hex_digits)
  if end > 2 { end } else { none }
}

// A hash, or an address without its 0x. The shortest need a digit, so that "defaced" stays a word.
fn hash_size(rest: [u8]) -> Int? {
  claim if result is some(size) { 0 < size <= rest.size and is_hash(rest[..size]) }

  word = rest[..rest.skip(0, hex_digits)]
  if word.size < min_hash_size or is_in_word(rest, word.size) { return none }
  if word.size == min_hash_size and word.all(byte => byte.is_letter()) { return none }
  if word.all(byte => byte.is_digit()) { none } else { word.size }  // A number may go on.
}

// Digits, which may go on after the T of a date, or in an exponent.
fn number_size(rest: [u8]) -> Int? {
  claim if result is some(size) { 0 < size <= rest.size and is_unsigned(rest[..size]) }

  if not is_in(rest, 0, digits) { return none }
  end = rest.skip(0, digits)
  next = match rest[end..] {
    ['e' | 'E', '+' | '-', ..] => end + 2
    ['e' | 'E' | 'T', ..] => end + 1
    else => return end
  }

  if is_in(rest, next, digits) { rest.skip(next, digits) } else { end }
}

// A number or an address, at the start of a word.
fn value_size(rest: [u8]) -> Int? {
  claim if result is some(size) { 0 < size <= rest.size and is_value(rest[..size]) }

  if rest.strip_prefix("-") is some(unsigned) {
    // The 1 of "job--1f3a9c2e" begins a hash.
    if address_size(unsigned) is not none { return none }
    return number_size(unsigned).map(size => size + 1)
  }

  address_size(rest) else number_size(rest)
}

// Values that are joined by marks get one mask, as in 1.5, 10.0.0.1:80 or job-12-1f3a9c2e. Only a
// plain number can begin in the middle of a word.
fn values_size(rest: [u8], is_word_start: Bool) -> Int? {
  claim if result is some(size) { 0 < size <= rest.size and are_values(rest[..size]) }

  var end = try (if is_word_start { value_size(rest) } else { number_size(rest) })
  while is_in(rest, end, value_joiners) and value_size(rest[end + 1..]) is some(size) {
    end += 1 + size
  }

  end
}

fn address_size(rest: [u8]) -> Int? {
  claim if result is some(size) { 0 < size <= rest.size and is_address(rest[..size]) }

  // An IPv6 address may begin like a MAC address.
  pointer_size(rest)
    else shape_size(rest, uuid_shape)
    else ipv6_size(rest)
    else shape_size(rest, mac_shape)
    else shape_size(rest, windows_mac_shape)
    else hash_size(rest)
}

// Returns the piece to hide at the start of `rest`, given the byte before it. Any escape counts as
// a line feed.
fn hidden_piece(rest: [u8], previous: u8) -> Piece? {
  claim if result is some(piece) {
    piece.kind is not :literal
      and is_rightly_cut(piece)
      and 0 < piece.bytes.size <= rest.size
      and piece.bytes == rest[..piece.bytes.size]
  } else {
    rest.size == 0 or not rest[0].is_digit()
  }

  if not path_bytes.has(previous) and temp_path_size(rest, previous == '\n') is some(size) {
    return Piece { kind: :temp_path, bytes: rest[..size] }
  }

  is_word_start = not previous.is_letter() and not previous.is_digit()
  size = try values_size(rest, is_word_start)
  Piece { kind: :number, bytes: rest[..size] }
}

// Cuts a line into pieces that add up to the whole of it.
pub fn pieces(line: [u8]) -> List<Piece> {
  claim result.flat_map(piece => piece.bytes) == line
  claim every piece in result { is_rightly_cut(piece) }

  var found = List<Piece>(), literal_start = 0, at = 0, previous: u8 = ' '
  while at < line.size {
    invariant 0 <= literal_start <= at <= line.size
    invariant found.flat_map(piece => piece.bytes) == line[..literal_start]
    invariant every kept in literal_start..at { not line[kept].is_digit() }

    piece = hidden_piece(line[at..], previous) else {
      // A doubled backslash is passed over whole, as path_end does, so the two see the same
      // escapes.
      previous = if starts_with_escape(line[at..]) { '\n' } else { line[at] }
      at += if line[at..] is ['\\', '\\' | 'n' | 'r' | 't', ..] { 2 } else { 1 }
      continue
    }

    if literal_start < at {
      found.push(Piece { kind: :literal, bytes: line[literal_start..at] })
    }

    at += piece.bytes.size
    literal_start = at
    previous = line[at - 1]
    found.push(piece)
  }

  if literal_start < at {
    found.push(Piece { kind: :literal, bytes: line[literal_start..] })
  }

  found
}

pub fn Piece.has_letters(self) -> Bool {
  @kind is :literal and @bytes.any(byte => byte.is_letter() or byte >= 0x80)
}

// Returns none for a line that says nothing once it's masked, such as "=====" or "12:00:01".
pub fn mask(line: [u8]) -> Text? {
  spec plain = colors.remove(line).bytes
  spec masked_bytes = pieces(plain).flat_map(piece => shown(piece)).trim()
  claim (result is not none) == any piece in pieces(plain) { shows_a_letter(piece) }

  // Each hidden piece becomes its mask, and all the other bytes are kept, in their order.
  claim if result is some(text) {
    system.unescaped_name(text) == masked_bytes and text == system.decode_file_name(masked_bytes)
  }

  // Color goes first, since a code may stand inside a number or a path.
  uncolored = colors.remove(line)
  parts = pieces(uncolored.bytes)
  if not parts.any(piece => piece.has_letters()) { return none }
  var masked = List<u8>()
  for done, piece in parts {
    invariant masked == parts[..done].flat_map(earlier => shown(earlier))

    masked.extend(if piece.kind is :literal { piece.bytes } else { piece.kind.mask.bytes })
  }

  // Unlike utf8_lossy, this keeps bytes that aren't UTF-8 apart. They may be words in another
  // encoding.
  system.decode_file_name(masked.trim())
}

// A progress bar ends its lines with a lone CR.
pub fn lines(output: [u8]) -> List<[u8]> { output.split_where(byte => line_ends.has(byte)) }

// Returns an output's masked lines, each once, in the order in which they first appear.
pub fn masked_lines(output: [u8]) -> List<Text> {
  spec printed = output.split_where(byte => byte is '\r' | '\n')
  claim result.all_distinct(text => text)
  claim every text in result {
    any line in printed { mask(line) == text }
  }

  claim every line in printed {
    if mask(line) is some(text) { result.has(text) }
  }

  var masked = Set<Text>()
  all = lines(output)
  prove identical(all, printed)
  for done, line in all {
    invariant every text in masked {
      any at in 0..done { mask(all[at]) == text }
    }

    invariant every at in 0..done {
      if mask(all[at]) is some(text) { masked.has(text) }
    }

    if mask(line) is some(text) { masked.add(text) }
  }

  masked.keys()
}
