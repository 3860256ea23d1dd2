// Chooses the known-issue signature that explains a failure's output.
import extra/multi_search
import ./known_issues { Entry }

pub data Failure { name: Text, output: List<u8> }

// The position of the winning entry among the known issues, or none for an unmatched failure.
pub type Label = Size?

pub data TooManySignatures {}

// Returns the entries' positions with the longest signature first. The sort is stable, so equally
// long ones stay in the order in which they were registered.
fn by_precedence(entries: [Entry]) -> List<Size> {
  positions = List.filled_by(entries.size, position => Size(position))
  positions.sorted_by(position => -entries[position].signature.char_count())
}

// Returns the lowest index of any needle that occurs in the output.
fn first_needle_in(searcher: multi_search.Searcher, output: [u8]) -> Int? {
  var best: Int? = none, from = 0
  while searcher.find(output, from) is some(found) {
    best = min(best else found.index, found.index)
    from = found.start + 1  // A better needle may begin inside this match.
  }

  best
}

// Returns each failure's label.
pub fn label_all(entries: [Entry], failures: [Failure]) -> List<Label> {
  order = by_precedence(entries)
  needles = order.map(position => entries[position].signature.bytes)
  searcher = multi_search.compile(needles, :first, ignore_case: false)
    else fail TooManySignatures {}

  failures.map(failure => first_needle_in(searcher, failure.output).map(rank => order[rank]))
}
