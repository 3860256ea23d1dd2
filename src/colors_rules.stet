// What a color code is. This is for the claims, and uses none of the code's helpers or constants.
part of colors

// An escape sequence such as ESC [ 1 ; 31 m or ESC [ 38 : 5 : 196 m, or else ESC ( B.
pub spec fn is_color(bytes: [u8]) -> Bool {
  bytes.size >= 3
    and bytes[0] == 0x1b
    and if bytes[1] == '(' {
      bytes.size == 3 and bytes[2] == 'B'
    } else {
      bytes[1] == '['
        and bytes[bytes.size - 1].is_letter()
        and every at in 2..bytes.size - 1 { bytes[at].is_digit() or bytes[at] is ';' | ':' }
    }
}

spec fn without_last_code(bytes: [u8]) -> [u8] {
  if bytes.find_last(0x1b) is some(start) and is_color(bytes[start..]) {
    bytes[..start]
  } else {
    bytes
  }
}

// Every byte is kept, in order, except that each code is dropped as soon as it's whole.
pub spec fn without_color(line: [u8]) -> [u8] {
  decreases line.size

  last = line.last() else return []
  without_last_code(without_color(line[..line.size - 1]) + [last])
}

pub proof fn plain_text_is_kept(line: [u8]) {
  decreases line.size
  require not line.has(0x1b)
  claim without_color(line) == line

  if line.size > 0 { plain_text_is_kept(line[..line.size - 1]) }
}

proof fn an_unfinished_code_is_kept(before: [u8], code: [u8], size: Int) {
  decreases size
  require is_color(code), 0 <= size < code.size
  claim without_color(before + code[..size]) == without_color(before) + code[..size]

  if size > 0 { an_unfinished_code_is_kept(before, code, size - 1) }
}

pub proof fn a_code_is_dropped(before: [u8], code: [u8], after: [u8]) {
  decreases after.size
  require is_color(code)
  claim without_color(before + code + after) == without_color(before + after)

  if after.size > 0 {
    a_code_is_dropped(before, code, after[..after.size - 1])
  } else {
    an_unfinished_code_is_kept(before, code, code.size - 1)
  }
}
