// Puts each failure that has no ticket into one group.
import ./anchors { Sample }

// The positions of a group's failures, in rising order.
pub type Members = List<Int>

// Failures with equal keys are in one group.
type GroupKey =
  | anchor(Text)
  // Outputs that are all boilerplate still belong together if they're equal.
  | same_lines(List<Text>)
  | alone(Int)

fn key_of(index: Int, lines: [Text], ranks: Map<Text, Int>) -> GroupKey {
  if lines.is_empty() { return :alone(index) }
  best = lines.filter(line => ranks.has(line)).min_by(line => ranks[line])
  if best is some(line) { :anchor(line) } else { :same_lines(lines) }
}

// Returns the groups with the largest first.
pub fn group(samples: [Sample]) -> List<Members> {
  ranks = anchors.choose(samples)
  keys = List.filled_by(samples.size, index => key_of(index, samples[index].lines, ranks))
  unmatched =
    List.filled_by(samples.size, index => index).filter(index => samples[index].ticket is none)
  unmatched.group_by(index => keys[index]).values().sorted_by(members => -members.size)
}
