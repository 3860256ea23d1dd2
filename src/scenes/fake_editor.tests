// Plays the engineer and their editor, for the tests that run `draft`.
import io

// What the engineer does, one time that the editor opens.
pub type Turn =
  | replace(from: Text, to: Text)
  | replace_and_crash(from: Text, to: Text)
  | save(draft: Text)
  | mend
  | quit
  | crash

// The last turn is repeated. So a single one leaves nothing on the disk, and suits any number of
// runs.
fn next_turn(turns: [Turn]) -> Turn {
  saved = io.read_text("turns_taken") catch io.Error { reason: :missing, .. } { "0" }
  taken = saved.to_int() else panic("only a count is saved there")
  if taken + 1 < turns.size { io.save("turns_taken", "{taken + 1}") }
  turns[taken]
}

// Returns the draft without the first line that the complaint at its top is about.
fn without_mistake(draft: Str) -> Text {
  var lines = draft.lines().map(line => "{line}")
  complaint = lines.remove(0)
  mistake = lines.find_where(line => complaint.ends_with(": {line.cut_text(": ").1 else line}"))
  if mistake is some(at) { _ = lines.remove(at) }
  lines.join("\n")
}

fn take_turn(turn: Turn, path: Path) {
  draft = io.read_text(path)
  match turn {
    :replace(from, to) | :replace_and_crash(from, to) => io.save(path, draft.replace(from, to))
    :mend => io.save(path, without_mistake(draft))
    :save(text) => {
      io.save(path, text)
      io.save("last_saved", text)
    }
    :quit | :crash => {}
  }
}

// Stands in for the shell that starts the editor, and returns its exit code. A file "meanwhile"
// replaces the known issues, as if someone else had saved them.
pub fn run(turns: [Turn]) -> u8 {
  {
    if io.exists("meanwhile") { io.rename("meanwhile", "known") }
    turn = next_turn(turns)
    take_turn(turn, "{Env.get("APP_FILE") else panic("the shell is given the draft")}")
    if turn is :crash | :replace_and_crash(_, _) { 1 } else { 0 }
  } catch _ {
    1  // Some tests make the disk fail.
  }
}
