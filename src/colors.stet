// Takes the color codes out of a line.

part colors_rules

const escape: u8 = 0x1b
const parameters = ascii_set("0123456789;:")

// `seams` has the positions in `bytes` at which a code stood, in rising order.
pub data Uncolored { bytes: List<u8>, seams: List<Int> }

// Returns where the code that ends these bytes begins, if one does.
fn last_code_start(bytes: [u8]) -> Int? {
  claim if result is some(start) {
    0 <= start <= bytes.size and is_color(bytes[start..])
  } else {
    every start in 0..bytes.size { not is_color(bytes[start..]) }
  }

  if not (try bytes.last()).is_letter() { return none }
  if bytes.ends_with("\u{1b}(B") { return bytes.size - 3 }
  bracket = try bytes[..bytes.size - 1].find_last_where(byte => not parameters.has(byte))
  if bytes[..bracket + 1].ends_with("\u{1b}[") { bracket - 1 } else { none }
}

// A code is looked for in what's been kept, so that none is left if one was printed inside another.
pub fn remove(line: [u8]) -> Uncolored {
  claim result.bytes == without_color(line)

  if not line.has(escape) {
    proof plain_text_is_kept(line)
    return Uncolored { bytes: line, seams: [] }
  }

  var bytes = List<u8>(), seams = List<Int>()
  for byte in line {
    bytes.push(byte)
    start = last_code_start(bytes) else continue
    bytes.truncate(start)
    while seams.last() is some(seam) and seam >= start { _ = seams.pop() }
    seams.push(start)
  }

  Uncolored { bytes, seams }
}
