// Decides which masked lines are worth grouping failures by. These are called anchors. This is a
// heuristic, and the rules about groups hold whichever lines it chooses.

// A failure, as far as grouping is concerned. No line is listed twice.
pub data Sample { lines: List<Text>, ticket: Text? }

type Cause = ticket(Text) | anchor(Int)

// A line that's seen with two different causes explains neither, as with a test runner's banner.
type Evidence = unexplained | seen_with(Cause) | boilerplate

fn Evidence.add(edit self, cause: Cause) {
  self = match self {
    :unexplained => :seen_with(cause)
    :seen_with(earlier) if earlier == cause => return
    :seen_with(_) | :boilerplate => :boilerplate
  }
}

// `waiting` counts the failures with this line that have neither a ticket nor an anchor yet.
type LineUse { holders: List<Int> = [], waiting: Int = 0, evidence: Evidence = :unexplained }

const error_words: List<Text> = [
  "abort", "assert", "denied", "error", "exception", "fail", "fatal", " fault", "panic", "refused",
  "timed out", "timeout",
]

// These introduce the message itself, as in "KeyError: 'user'". Their case matters, since a
// runner's "ERROR: test_name" is only a heading.
const message_marks: List<Text> = ["Error:", "Exception:", "error:", "fatal:", "panic:"]

fn is_message(line: Str) -> Bool { message_marks.any(mark => line.contains(mark)) }

// Returns how much a line counts for, by how likely it is to say what went wrong.
pub fn error_weight(line: Str) -> Int {
  if is_message(line) { return 16 }
  lower = line.lower_ascii()
  if error_words.any(word => lower.contains(word)) { 4 } else { 1 }
}

// A group that formed around chatter doesn't show that its failures' error message is boilerplate.
// A bare "error:" gets no such benefit, since runners sign off with "error: test failed".
fn counts_as_cause(is_anchor_a_message: Bool, line: Str) -> Bool {
  is_anchor_a_message or not is_message(line) or line.lower_ascii().starts_with("error:")
}

// A good anchor is in many waiting failures, and is missing from many other failures. The latter is
// squared, so that a footer which most failures have loses to an error which only two of them have.
fn line_score(line: Str, waiting: Int, holder_count: Int, failure_count: Int) -> i128 {
  lacking = failure_count - holder_count
  i128(waiting) * lacking * lacking * error_weight(line)
}

// Returns none if the line can't make a group.
fn LineUse.score(self, line: Str, failure_count: Int) -> i128? {
  if @waiting < 2 or @evidence is :boilerplate { return none }
  line_score(line, @waiting, @holders.size, failure_count)
}

fn index_lines(samples: [Sample]) -> Map<Text, LineUse> {
  var uses = Map<Text, LineUse>()
  for index, sample in samples {
    for line in sample.lines {
      edit use = uses.get_or_insert(line, LineUse {})
      use.holders.push(index)
      if sample.ticket is some(ticket) {
        use.evidence.add(:ticket(ticket))
      } else {
        use.waiting += 1
      }
    }
  }

  uses
}

type Candidate { score: i128, line: Text }

fn is_better(a: Candidate, b: Candidate) -> Bool {
  a.score > b.score or (a.score == b.score and a.line < b.line)
}

// Returns each anchor with its rank. A failure belongs to its anchor with the lowest rank.
pub fn choose(samples: [Sample]) -> Map<Text, Int> {
  var uses = index_lines(samples), candidates = Heap<Candidate>()
  for line, use in uses {
    score = use.score(line, samples.size) else continue
    candidates.push(Candidate { score, line }, is_better)
  }

  var ranks = Map<Text, Int>(), is_waiting = samples.map(sample => sample.ticket is none)
  while candidates.pop(is_better) is some(best) {
    // Scores only fall, so one that's still right is the highest.
    score = uses[best.line].score(best.line, samples.size) else continue
    if score < best.score {
      candidates.push(Candidate { score, line: best.line }, is_better)
      continue
    }

    rank = ranks.size
    ranks[best.line] = rank
    is_anchor_a_message = is_message(best.line)  // Just once, since the line may be very long.
    for member in uses[best.line].holders.filter(holder => is_waiting[holder]) {
      is_waiting[member] = false
      for line in samples[member].lines {
        edit use = uses[line]
        use.waiting -= 1
        if counts_as_cause(is_anchor_a_message, line) { use.evidence.add(:anchor(rank)) }
      }
    }
  }

  ranks
}

// Takes some lines, each with the number of failures that it would group, and returns the one that
// would make the best anchor.
pub fn best_of(waiting: Map<Str, Int>, samples: [Sample]) -> Text? {
  claim if result is some(line) { waiting.has(line) } else { waiting.is_empty() }

  if waiting.is_empty() { return none }
  var holder_counts = Map<Str, Int>()
  for sample in samples {
    for line in sample.lines {
      if waiting.has(line) { holder_counts.increment(line) }
    }
  }

  var candidates = waiting.map((line, count) => Candidate {
    score: line_score(line, count, holder_counts.get(line) else 0, samples.size),
    line,
  })

  candidates.sort_with(is_better)
  candidates[0].line
}
