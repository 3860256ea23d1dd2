// What masking may hide. This is for the claims, and uses none of the code's helpers or constants,
// so that a slip in those can't change it.
part of masking

spec fn is_hex(byte: u8) -> Bool { byte is '0'..='9' | 'a'..='f' | 'A'..='F' }

spec fn is_all_digits(bytes: [u8]) -> Bool {
  every byte in bytes { byte.is_digit() }
}

spec fn has_digit(bytes: [u8]) -> Bool {
  any byte in bytes { byte.is_digit() }
}

// Digits, which may have the T of a date or the e of an exponent between them.
spec fn is_unsigned(bytes: [u8]) -> Bool {
  bytes.size > 0
    and bytes[0].is_digit()
    and bytes[bytes.size - 1].is_digit()
    and every at in 1..bytes.size {
      bytes[at].is_digit()
        or (bytes[at] is 'T' | 'e' | 'E' and bytes[at - 1].is_digit())
        or (bytes[at] is '+' | '-' and bytes[at - 1] is 'e' | 'E')
    }
}

spec fn is_number(bytes: [u8]) -> Bool {
  is_unsigned(bytes) or (bytes.size > 0 and bytes[0] == '-' and is_unsigned(bytes[1..]))
}

spec fn is_pointer(bytes: [u8]) -> Bool {
  bytes.size > 2
    and bytes[0] == '0'
    and bytes[1] is 'x' | 'X'
    and every at in 2..bytes.size { is_hex(bytes[at]) }
}

spec fn is_uuid(bytes: [u8]) -> Bool {
  bytes.size == 36 and every at in 0..36 {
    if at is 8 | 13 | 18 | 23 { bytes[at] == '-' } else { is_hex(bytes[at]) }
  }
}

spec fn is_mac(bytes: [u8]) -> Bool {
  bytes.size == 17 and every at in 0..17 {
    if at is 2 | 5 | 8 | 11 | 14 { bytes[at] is ':' | '-' } else { is_hex(bytes[at]) }
  }
}

spec fn is_full_ipv6(bytes: [u8]) -> Bool {
  bytes.size == 39 and every at in 0..39 {
    if at is 4 | 9 | 14 | 19 | 24 | 29 | 34 { bytes[at] == ':' } else { is_hex(bytes[at]) }
  }
}

spec fn are_ipv6_parts(bytes: [u8]) -> Bool {
  has_digit(bytes)
    and (every byte in bytes { is_hex(byte) or byte == ':' })
    and every part in bytes.parts(':') { part.size <= 4 or is_all_digits(part) }
}

// There are this many parts, and then one more that's a number.
spec fn has_number_after(count: Int, bytes: [u8]) -> Bool {
  bytes.count(byte => byte == ':') == count
    and bytes.find_last(':') is some(colon)
    and is_all_digits(bytes[colon + 1..])
}

// It may end in a port.
spec fn is_ipv6(bytes: [u8]) -> Bool {
  are_ipv6_parts(bytes)
    and (bytes.contains("::")
      or bytes.count(byte => byte == ':') == 7
      or has_number_after(8, bytes))
}

spec fn is_dotted(bytes: [u8]) -> Bool {
  bytes.count(byte => byte == '.') == 3 and every byte in bytes { byte.is_digit() or byte == '.' }
}

// Six parts and an IPv4 address, as in 0:0:0:0:0:ffff:10.0.0.1.
spec fn is_dotted_ipv6(bytes: [u8]) -> Bool {
  any dot in 0..bytes.size {
    are_ipv6_parts(bytes[..dot]) and has_number_after(6, bytes[..dot]) and is_dotted(bytes[dot..])
  }
}

spec fn is_hash(bytes: [u8]) -> Bool {
  (bytes.size > 7 or (bytes.size == 7 and has_digit(bytes)))
    and every byte in bytes { is_hex(byte) }
}

spec fn is_address(bytes: [u8]) -> Bool {
  is_pointer(bytes)
    or is_uuid(bytes)
    or is_mac(bytes)
    or is_ipv6(bytes)
    or is_full_ipv6(bytes)
    or is_dotted_ipv6(bytes)
    or is_hash(bytes)
}

spec fn is_value(bytes: [u8]) -> Bool { is_number(bytes) or is_address(bytes) }

// One value, or several with a single mark between any two of them.
spec fn are_values(bytes: [u8]) -> Bool {
  decreases bytes.size

  is_value(bytes) or any at in 0..bytes.size {
    bytes[at] is '.' | ',' | ':' | '+' | '-' | '/'
      and are_values(bytes[..at])
      and is_value(bytes[at + 1..])
  }
}

spec fn has_temp_folder(path: [u8]) -> Bool {
  plain = "/".bytes + path.lower_ascii().replace("\\", "/")
  plain.contains("/tmp/")
    or plain.contains("/temp/")
    or plain.contains("/var/folders/")
    or plain.contains("/dev/shm/")
}

spec fn ends_a_path(byte: u8) -> Bool {
  byte <= ' '
    or byte is '"' | '\'' | '`' | '(' | ')' | '[' | ']' | '{' | '}' | '<' | '>' | ',' | ';' | ':'
      | '=' | '|'
}

// In UTF-8, these begin marks such as « and ，and the scripts that put no blanks between words.
spec fn begins_other_text(byte: u8) -> Bool { byte == 0xc2 or byte >= 0xe0 }

// Quoted text writes a line end or a tab as \n, \r or \t, and doubles any other backslash.
spec fn has_no_escape(bytes: [u8]) -> Bool {
  every at in 1..bytes.size {
    if bytes[at - 1] == '\\' and bytes[at] is 'n' | 'r' | 't' { at >= 2 and bytes[at - 2] == '\\' }
  }
}

// A single backslash before the temporary folder shows that the path isn't quoted.
spec fn is_plain_windows_path(path: [u8]) -> Bool {
  plain = path.lower_ascii().replace(`\\`, "/")
  plain.contains(`\tmp\`)
    or plain.contains(`\temp\`)
    or plain.contains(`\tmp/`)
    or plain.contains(`\temp/`)
}

// It's one word, on one line. It's ASCII as far as the temporary folder, and from its last slash
// on.
spec fn is_temp_path(bytes: [u8]) -> Bool {
  (every byte in bytes { not ends_a_path(byte) and not begins_other_text(byte) })
    and (any end in 1..=bytes.size {
      has_temp_folder(bytes[..end])
        and (every at in 0..end { bytes[at] < 0x80 })
        and (has_no_escape(bytes) or is_plain_windows_path(bytes[..end]))
    })
    and any slash in 0..bytes.size {
      bytes[slash] is '/' | '\\' and every at in slash..bytes.size { bytes[at] < 0x80 }
    }
}

// What's hidden is what its kind says, and no digit is left showing.
spec fn is_rightly_cut(piece: Piece) -> Bool {
  match piece.kind {
    :literal => not has_digit(piece.bytes)
    :number => are_values(piece.bytes)
    :temp_path => is_temp_path(piece.bytes)
  }
}

spec fn shown(piece: Piece) -> [u8] {
  match piece.kind {
    :literal => piece.bytes
    :number => "<n>".bytes
    :temp_path => "<tmp>".bytes
  }
}

spec fn shows_a_letter(piece: Piece) -> Bool {
  piece.kind is :literal and any byte in piece.bytes { byte.is_letter() or byte >= 0x80 }
}

// Wherever a color code stands in a line, the line is masked as it is without it.
pub proof fn color_changes_no_mask(line: [u8], plain: [u8], start: Int, end: Int) {
  require 0 <= start <= end <= line.size and colors.is_color(line[start..end])
  require plain == line[..start] + line[end..]
  claim mask(line) == mask(plain)

  colors.a_code_is_dropped(line[..start], line[start..end], line[end..])
}

// A letter that's in no number or address, and isn't the n of <n>.
spec fn is_telling(byte: u8) -> Bool {
  byte >= 0x80 or (byte.is_letter() and not is_hex(byte) and byte is not 'x' | 'X' | 'T' | 'n')
}

spec fn telling_letters(bytes: [u8]) -> [u8] { bytes.filter(byte => is_telling(byte)) }

spec fn has_no_path_or_color(bytes: [u8]) -> Bool {
  every byte in bytes { byte is not '/' | '\\' | 0x1b }
}

// The harm that masking mustn't do, whatever counts as a number or an address: lines whose words
// differ never count as the same line.
pub proof fn different_words_are_not_masked_alike(line: [u8], other: [u8]) {
  require has_no_path_or_color(line), has_no_path_or_color(other)
  claim if mask(line) is some(text) and mask(other) == text {
    telling_letters(line) == telling_letters(other)
  }

  colors.plain_text_is_kept(line)
  colors.plain_text_is_kept(other)

  // Neither line loses a telling letter to a mask.
  pieces_keep_letters(pieces(line))
  pieces_keep_letters(pieces(other))

  // Both lines are then trimmed, which drops only blanks.
  trim_keeps_letters(pieces(line).flat_map(piece => shown(piece)))
  trim_keeps_letters(pieces(other).flat_map(piece => shown(piece)))
}

proof fn piece_keeps_letters(piece: Piece) {
  require is_rightly_cut(piece), has_no_path_or_color(piece.bytes)
  claim telling_letters(shown(piece)) == telling_letters(piece.bytes)

  // Only a number or an address can be hidden here, and those have no telling letters.
  if piece.kind is :number { values_tell_nothing(piece.bytes) }
}

proof fn values_tell_nothing(bytes: [u8]) {
  decreases bytes.size
  require are_values(bytes)
  claim every byte in bytes { not is_telling(byte) }

  prove every at in 0..bytes.size {
    if are_values(bytes[..at]) {
      every byte in bytes[..at] { not is_telling(byte) }
    }
  } by {
    if are_values(bytes[..at]) { values_tell_nothing(bytes[..at]) }
  }
}

proof fn pieces_keep_letters(parts: [Piece]) {
  require every piece in parts { is_rightly_cut(piece) }
  require has_no_path_or_color(parts.flat_map(piece => piece.bytes))
  claim telling_letters(parts.flat_map(piece => shown(piece)))
    == telling_letters(parts.flat_map(piece => piece.bytes))

  if parts.last() is some(last) {
    pieces_keep_letters(parts[..parts.size - 1])
    piece_keeps_letters(last)
  }
}

proof fn trim_keeps_letters(bytes: [u8]) {
  claim telling_letters(bytes.trim()) == telling_letters(bytes)
}
