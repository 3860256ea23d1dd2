// Suggests signatures for a group. A signature is searched for as it's written, so a masked line
// won't do.
import ./colors
import ./known_issues { Signature }
import ./masking

const max_lines = 10
const max_size = 200

// What's left at the start of a stretch when a number before it is cut off, as in "[12]: failed".
const leftovers = ascii_set(" \t:;,.)]")

// Keeps only text that an editor can show and save unchanged.
fn as_signature(stretch: [u8]) -> Signature? {
  parts = stretch.utf8_lossy()
    .char_list()
    .split_where(c => c == '\u{fffd}' or (c.is_unsafe_to_print() and c != '\t'))
    .map(chars => chars.map(c => "{c}").join(""))
  longest = try parts.max_by(part => part.trim().size)
  start = longest.bytes.skip(0, leftovers)
  Signature.of(longest[start..].first_bytes(max_size).trim())
}

// Returns the longest signature in these versions of a line, if every output has it.
fn common_signature(alike: [[u8]], outputs: [[u8]]) -> Signature? {
  candidates = masking.lasting_stretches(alike).filter_map(stretch => as_signature(stretch))
  longest = try candidates.max_by(candidate => candidate.size)
  if outputs.all(output => output.contains(longest)) { longest } else { none }
}

// Returns a signature for each of the first few shared lines.
pub fn suggest(shared_lines: [Text], outputs: [[u8]]) -> List<Signature> {
  claim every signature in result {
    every output in outputs { output.contains(signature) }
  }

  var signatures = List<Signature>()
  wanted = shared_lines.first_items(max_lines)
  by_output = outputs.map(output => masking.originals(output, wanted))
  for index in 0..wanted.size {
    alike = by_output.map(lines => lines[index])

    // A failure that has color inside the text may have printed it again without.
    plain = alike.map(line => colors.remove(line).bytes)
    best =
      common_signature(plain.map(line => line[..]), outputs) else common_signature(alike, outputs)
    if best is some(signature) { signatures.push_unique(signature) }
  }

  signatures
}
