// Suggests signatures for a group. A signature is searched for as it's written, so a masked line
// won't do.
import ./colors { Uncolored }
import ./known_issues { Signature }
import ./masking { Piece }

const max_lines = 10
const max_size = 200

// What's left at the start of a stretch when a number before it is cut off, as in "[12]: failed".
const leftovers = ascii_set(" \t:;,.)]")

// Returns, for each of the output's masked lines in `wanted`, the first line that's masked that
// way.
fn originals(output: [u8], wanted: [Text]) -> List<[u8]> {
  var found = Map<Text, [u8]>()
  for line in masking.lines(output) {
    if found.size == wanted.size { break }
    if masking.mask(line) is some(masked) and wanted.has(masked) and not found.has(masked) {
      found[masked] = line
    }
  }

  wanted.map(masked => found[masked])
}

// One failure's version of a shared line. Its pieces leave out the color and the blanks around it,
// so that they line up with the other versions'.
type Version = List<Piece>

// A number is taken to be lasting, like an error code, if several failures agree on it.
fn is_lasting(at: Int, versions: [Version]) -> Bool {
  piece = versions[0][at]

  // Versions can differ in their number of pieces, since one may print "<n>" where another has 5.
  is_shared = versions.all(version => version.get(at) == piece)
  match piece.kind {
    :literal => is_shared
    :number => is_shared and versions.size > 1
    :temp_path => false
  }
}

// Where a color code stood: the position of a piece in its version, and an offset into that piece.
data Cut { piece: Int, offset: Int }

fn color_cuts(line: Uncolored, version: Version) -> List<Cut> {
  indent = line.bytes.size - line.bytes.trim_start().size
  seams = line.seams.filter(seam => seam > indent)
  var cuts = List<Cut>(), start = indent
  for at, piece in version {
    while seams.get(cuts.size) is some(seam) and seam < start + piece.bytes.size {
      cuts.push(Cut { piece: at, offset: seam - start })
    }

    start += piece.bytes.size
  }

  cuts
}

fn cut_up(piece: Piece, cuts: [Cut]) -> List<Piece> {
  bounds = [0] + cuts.map(cut => cut.offset).sorted() + [piece.bytes.size]
  List.filled_by(bounds.size - 1, at => Piece {
    ..piece,
    bytes: piece.bytes[bounds[at]..bounds[at + 1]],
  })
}

// Returns the stretches that all the versions have word for word, and that later runs are likely to
// print too. Each begins with words, which leaves out a timestamp, and none crosses a cut.
fn lasting_stretches(versions: [Version], cuts: [Cut]) -> List<List<u8>> {
  require not versions.is_empty()

  cuts_by_piece = cuts.group_by(cut => cut.piece)
  var stretches = List<List<u8>>(), is_open = false
  for at, piece in versions[0] {
    if not is_lasting(at, versions) {
      is_open = false
      continue
    }

    for index, part in cut_up(piece, cuts_by_piece.get(at) else []) {
      if is_open and index == 0 {
        stretches[stretches.size - 1].extend(part.bytes)
      } else {
        is_open = part.has_letters()
        if is_open { stretches.push(part.bytes) }
      }
    }
  }

  stretches
}

// Keeps only text that an editor can show and save unchanged.
fn as_signature(stretch: [u8]) -> Signature? {
  parts = stretch.utf8_lossy()
    .char_list()
    .split_where(c => c == '\u{fffd}' or (c.is_unsafe_to_print() and c != '\t'))
    .map(chars => chars.map(c => "{c}").join(""))
  longest = try parts.max_by(part => part.trim().size)
  start = longest.bytes.skip(0, leftovers)
  Signature.of(longest[start..].first_bytes(max_size).trim())
}

// Returns the longest signature in these stretches, if every output has it.
fn common_signature(stretches: [List<u8>], outputs: [[u8]]) -> Signature? {
  candidates = stretches.filter_map(stretch => as_signature(stretch))
  longest = try candidates.max_by(candidate => candidate.size)
  if outputs.all(output => output.contains(longest)) { longest } else { none }
}

// Takes one shared line as each failure printed it.
fn signature_for(printed: [[u8]], outputs: [[u8]]) -> Signature? {
  plain = printed.map(line => colors.remove(line))
  versions = plain.map(line => masking.pieces(line.bytes.trim()))

  // A failure that has color inside the text may have printed it again without.
  if common_signature(lasting_stretches(versions, []), outputs) is some(whole) { return whole }

  // A signature doesn't match through color, so a stretch ends wherever any version had a code.
  var cuts = List<Cut>()
  for index, line in plain { cuts.append(color_cuts(line, versions[index])) }
  common_signature(lasting_stretches(versions, cuts), outputs)
}

// Returns a signature for each of the first few shared lines.
pub fn suggest(shared_lines: [Text], outputs: [[u8]]) -> List<Signature> {
  claim every signature in result {
    every output in outputs { output.contains(signature) }
  }

  var signatures = List<Signature>()
  wanted = shared_lines.first_items(max_lines)
  by_output = outputs.map(output => originals(output, wanted))
  for index in 0..wanted.size {
    printed = by_output.map(lines => lines[index])
    if signature_for(printed, outputs) is some(signature) { signatures.push_unique(signature) }
  }

  signatures
}
