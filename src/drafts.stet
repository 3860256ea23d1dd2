// The text that the engineer edits to register a signature. It has the known issues' own format.
import ./failure { Failure }
import ./known_issues { Entry }
import ./listing
import ./suggestions
import ./triage { Group }

const placeholder = "TICKET"
const max_names = 10
const sample_lines = 40

// Each holds the text that it's about, so that two mistakes of one kind aren't taken for the same.
pub type Problem =
  | not_an_entry(Text)
  | no_ticket(Text)
  | pasted(Text)
  | never_occurs(Text)
  | two_tickets(Text)

pub fn Problem.message(self) -> Text {
  match self {
    :not_an_entry(line) => "expected TICKET: signature, but found: {line}"
    :no_ticket(signature) => "replace {placeholder} with the ticket's name for: {signature}"
    :pasted(line) =>
      "this is just a failure's output, so put a ticket's name in front of it: {line}"
    :never_occurs(signature) => "no failure in the group has this text: {signature}"
    :two_tickets(signature) => "only one ticket can have this signature: {signature}"
  }
}

fn comment(line: Str) -> Text { "{"# {listing.printable(line)}".trim_end()}\n" }

fn suggestion_lines(group: Group, members: [Failure]) -> Text {
  signatures = suggestions.suggest(group.shared, members.map(member => member.output[..]))
  best = signatures.first() else return comment("There's no text to suggest.")
  others = signatures[1..].map(signature => "# {placeholder}: {signature}\n")
  "{placeholder}: {best}\n{others.join("")}"
}

// Tabs are kept, so that text can be copied from here into a signature.
fn sample(member: Failure) -> Text {
  output = member.output.utf8_lossy()
  var text = comment("The end of {listing.full_name(member)}:")
  for line in output.lines().last_items(sample_lines) {
    text += "# | {listing.shortened(line).split('\t').map(part => listing.printable(part)).join("\t")}\n"
  }

  text
}

pub fn template(number: Int, group: Group, failures: [Failure]) -> Text {
  members = group.members.map(member => failures[member])
  var text = comment(listing.group_title(number, group))
  for member in members.first_items(max_names) { text += comment("  {listing.full_name(member)}") }
  if members.size > max_names {
    text += comment("  and {(members.size - max_names).with_commas()} more")
  }

  text += """
    #
    # Replace {placeholder} with the ticket's name, and edit the signature. It's searched for exactly
    # as it's written. Each line that isn't a comment is added. To add nothing, quit without saving.

    {suggestion_lines(group, members)}
    {sample(members[0])}
    """
  text
}

spec fn is_printed(text: [u8], group: Group, failures: [Failure]) -> Bool {
  any member in group.members {
    0 <= member < failures.size and failures[member].output.contains(text)
  }
}

fn occurs(text: Str, group: Group, failures: [Failure]) -> Bool {
  claim result == is_printed(text.bytes, group, failures)

  group.members.any(member => failures[member].output.contains(text))
}

// Returns the entries in an edited draft, each once, if they're fit to be registered.
pub fn read(draft: Str, group: Group, failures: [Failure]) -> List<Entry> {
  // No line is just text from the group's output, either as it was typed or as it will be saved.
  claim if succeeds {
    every line in known_issues.entry_lines(draft.bytes) { not is_printed(line, group, failures) }
  }

  claim if succeeds {
    every entry in result { not is_printed(entry.line().bytes, group, failures) }
  }

  entries = known_issues.parse(draft) catch line { fail Problem.not_an_entry(line.text) }
  typed = known_issues.uncommented_lines(draft)
  for index, entry in entries {
    if entry.ticket == placeholder { fail Problem.no_ticket(entry.signature) }

    // An entry is saved with one space after its colon, whatever blanks were typed there.
    if occurs(typed[index], group, failures) or occurs(entry.line(), group, failures) {
      fail Problem.pasted(typed[index])
    }

    if entries.any(other => other.signature == entry.signature and other.ticket != entry.ticket) {
      fail Problem.two_tickets(entry.signature)
    }

    if not occurs(entry.signature, group, failures) { fail Problem.never_occurs(entry.signature) }
  }

  Set.of(entries).keys()
}

// Returns the draft with the problem at its top, to be edited again.
pub fn with_problem(draft: Str, problem: Problem) -> Text {
  "{comment("NOT ADDED: {problem.message()}")}{draft.trim_prefix("\u{feff}")}"
}
