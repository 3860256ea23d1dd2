// Finds IPv6 addresses, and tells them from names such as `e2e::setup`.
part of masking

import unicode

const ipv6_part_count = 8
const parts_before_ipv4 = 6  // An IPv4 address may stand for the last two.
const max_ipv6_part_size = 4
const max_ipv6_run = 64  // Enough for an address, its port and the start of a word after that.
const full_ipv6_shape = "xxxx:xxxx:xxxx:xxxx:xxxx:xxxx:xxxx:xxxx"
const hex_and_colons = ascii_set("0123456789abcdefABCDEF:")

// Returns the size of the address that `rest` begins with, if it does, along with any port.
fn ipv6_size(rest: [u8]) -> Int? {
  claim if result is some(size) {
    0 < size <= rest.size
      and (is_ipv6(rest[..size]) or is_dotted_ipv6(rest[..size]) or is_full_ipv6(rest[..size]))
  }

  // One that has all its places written can't be a name, so it needs no digit and no clear end.
  delimited_ipv6_size(rest) else shape_size(rest, full_ipv6_shape)
}

// Does the same for an address of any size, by finding where it ends and then checking its parts.
fn delimited_ipv6_size(rest: [u8]) -> Int? {
  claim if result is some(size) {
    0 < size <= rest.size and (is_ipv6(rest[..size]) or is_dotted_ipv6(rest[..size]))
  }

  run = rest[..rest.first_items(max_ipv6_run).skip(0, hex_and_colons)]
  address = run[..try ipv6_end(rest, run)]

  // With no digit it's a name, as in "Face::".
  if not address.any(byte => byte.is_digit()) { return none }

  // A longer part is a word, as in "12::added", unless it's a port.
  for part in address.split(':') {
    if part.size > max_ipv6_part_size and not part.all(byte => byte.is_digit()) { return none }
  }

  // It has all its parts, or :: stands for those that it lacks.
  colons = address.count(byte => byte == ':')
  if colons + 1 == ipv6_part_count or address.contains("::") { return address.size }

  // Otherwise what follows the last colon is a port, or the first number of an IPv4 address.
  last_part = address[(try address.find_last(':')) + 1..]
  if address.starts_with(":") or not last_part.all(byte => byte.is_digit()) { return none }
  if colons == ipv6_part_count { return address.size }
  if colons != parts_before_ipv4 { return none }
  address.size + try dotted_size(rest[address.size..])
}

// Takes the hexadecimal digits and colons that `rest` begins with, and returns how many of them
// could be an address and its port.
fn ipv6_end(rest: [u8], run: [u8]) -> Int? {
  proved require run.size <= rest.size
  claim if result is some(end) { 0 <= end <= run.size }

  last_colon = try run.find_last(':')
  if is_in_word(rest, run.size) {
    // A word may follow a port, as in "::1:80:failed".
    return if is_in(run, last_colon - 1, digits) { last_colon } else { none }
  }

  // A network ends in its only ::, and any other colon at the end is punctuation.
  if run.find_bytes("::") == run.size - 2 {
    is_one_word = not run[..run.size - 2].trim_chars(":").has(':')
    return if is_one_word and continues_a_name(rest[run.size..]) { none } else { run.size }
  }

  if last_colon == run.size - 1 { last_colon } else { run.size }
}

// After ::, these go on with a name, as in `e2e::_setup`, `e2e::{closure}` or `b2::<T>`.
fn continues_a_name(rest: [u8]) -> Bool {
  rest.decode_char(0) is some((c, _))
    and (c is '_' | '{' | '<' | '(' | '[' | '~' | '*' | '$' or unicode.is_letter(c))
}

// The rest of an IPv4 address after its first number, such as ".0.0.1".
fn dotted_size(rest: [u8]) -> Int? {
  claim if result is some(size) { 0 < size <= rest.size and is_dotted(rest[..size]) }

  var end = 0
  for dots in 0..3 {
    invariant dots <= end <= rest.size and rest[..end].count(byte => byte == '.') == dots

    if rest.get(end) != '.' or not is_in(rest, end + 1, digits) { return none }
    end = rest.skip(end + 1, digits)
  }

  end
}
