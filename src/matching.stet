// Chooses the known-issue signature that explains a failure's output.
import extra/multi_search
import ./known_issues { Entry }

// The position of the winning entry among the known issues, or none for an unmatched failure.
pub type Label = Size?

spec fn length(entry: Entry) -> Int { entry.signature.char_count() }

spec fn occurs(entry: Entry, output: [u8]) -> Bool { output.contains(entry.signature.bytes) }

// The spec's rule for one failure.
pub spec fn is_right_label(label: Label, entries: [Entry], output: [u8]) -> Bool {
  chosen = label else return every entry in entries { not occurs(entry, output) }
  chosen < entries.size and occurs(entries[chosen], output) and every position, rival in entries {
    if occurs(rival, output) {
      length(rival) < length(entries[chosen])
        or (length(rival) == length(entries[chosen]) and chosen <= position)
    }
  }
}

// Returns the entries' positions with the longest signature first, and then the earliest.
fn by_precedence(entries: [Entry]) -> List<Size> {
  claim result.size == entries.size and every position in result { position < entries.size }
  claim every position in 0..entries.size { result.has(position) }
  claim every i in 0..result.size {
    every j in i..result.size {
      length(entries[result[j]]) < length(entries[result[i]])
        or (length(entries[result[j]]) == length(entries[result[i]]) and result[i] <= result[j])
    }
  }

  positions = List.filled_by(entries.size, position => Size(position))
  positions.sorted_by(position => (-entries[position].signature.char_count(), position))
}

spec fn is_first_needle(index: Int?, needles: [[u8]], output: [u8]) -> Bool {
  (if index is some(found) {
    0 <= found < needles.size and output.contains(needles[found])
  }) and every earlier in 0..(index else needles.size) { not output.contains(needles[earlier]) }
}

// Returns, for each output, the lowest index of any needle that occurs in it.
fn first_needles(needles: [[u8]], outputs: [[u8]]) -> List<Int?> {
  decreases needles.size
  claim result.size == outputs.size
    and every i in 0..outputs.size { is_first_needle(result[i], needles, outputs[i]) }

  if search_in_one_pass(needles, outputs) is some(firsts) { return firsts }
  if needles.size <= 1 {
    return outputs.map(output => needles.find_where(needle => output.contains(needle)))
  }

  half = needles.size / 2
  early = first_needles(needles[..half], outputs)
  late = first_needles(needles[half..], outputs)
  List.filled_by(outputs.size, i => early[i] else late[i].map(index => half + index))
}

// Does the same, but returns none if the needles are too large for one searcher. That takes
// megabytes of them.
fn search_in_one_pass(needles: [[u8]], outputs: [[u8]]) -> List<Int?>? {
  claim if result is some(firsts) {
    firsts.size == outputs.size
      and every i in 0..outputs.size { is_first_needle(firsts[i], needles, outputs[i]) }
  }

  searcher = try multi_search.compile(needles, :first, ignore_case: false)
  var firsts = List<Int?>()
  for done, output in outputs {
    invariant firsts.size == done

    var best: Int? = none, from = 0
    while from <= output.size and searcher.find(output, from) is some(found) {
      invariant if best is some(index) {
        0 <= index < needles.size and output.contains(needles[index])
      }

      invariant every earlier in 0..(best else needles.size) {
        every at in 0..from { not appears_at(output, needles[earlier], at) }
      }

      prove 0 <= found.index < needles.size
        and appears_at(output, needles[found.index], found.start)

      best = min(best else found.index, found.index)
      from = found.start + 1  // A better needle may begin inside this match.
    }

    prove is_first_needle(best, needles, output)
    firsts.push(best)
  }

  firsts
}

// Returns each output's label.
pub fn label_all(entries: [Entry], outputs: [[u8]]) -> List<Label> {
  claim result.size == outputs.size
    and every i in 0..outputs.size { is_right_label(result[i], entries, outputs[i]) }

  order = by_precedence(entries)
  needles = order.map(position => entries[position].signature.bytes)
  first_needles(needles, outputs).map(first => first.map(rank => order[rank]))
}
