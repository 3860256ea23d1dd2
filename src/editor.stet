// Lets the engineer edit a draft until it's fit to be registered.
import io
import user
import ./drafts { Problem }
import ./failure { Failure }
import ./known_issues { Entry }
import ./triage { Group }

pub type Abandoned =
  | no_editor
  | editor_failed
  | draft_left(file: Text)
  | nothing_drafted
  | not_mended(Problem)

pub fn Abandoned.message(self) -> Text {
  match self {
    :no_editor => "set VISUAL or EDITOR to your editor"
    :editor_failed => "the editor failed"
    :draft_left(file) => "the editor failed, and the draft is in {file}"
    :nothing_drafted => "no signature was drafted"
    :not_mended(problem) => problem.message()
  }
}

fn open(text: Str) -> Text {
  match user.any_editor(text, io.temp_folder(), ".txt") {
    :saved(edited) => edited
    :no_editor => fail Abandoned.no_editor
    :failed(_) => fail Abandoned.editor_failed
    :draft_left(file, _) => fail Abandoned.draft_left(file.display())
  }
}

// For when a draft can't be added. The editor's file is gone by then, so this is the only copy.
pub fn print_drafted(lines: [Text]) {
  for line in lines { io.print_error("triage: drafted: {line}") }
}

// A draft with a problem is opened again, so that a typo doesn't lose it. The same problem twice
// ends that, since the editor may be a script.
fn edit_until_fit(edit draft: Text, group: Group, failures: [Failure]) -> List<Entry> {
  var problems = List<Problem>()
  loop {
    return drafts.read(draft, group, failures) catch problem {
      if problems.has(problem) { fail Abandoned.not_mended(problem) }
      draft = open(drafts.with_problem(draft, problem))
      problems.push(problem)
      continue
    }
  }
}

pub fn draft_entries(number: Int, group: Group, failures: [Failure]) -> List<Entry> {
  // Only a draft that was found fit for this group gets out.
  claim if succeeds {
    last drafts.read(_, checked, among) returned fit
      and fit == result
      and identical(checked, group)
      and identical(among, failures)
  }

  template = drafts.template(number, group, failures)
  var draft = open(template)
  if draft == template { fail Abandoned.nothing_drafted }
  entries = edit_until_fit(edit draft, group, failures) catch e {
    print_drafted(known_issues.uncommented_lines(draft))
    fail e
  }

  if entries.is_empty() { fail Abandoned.nothing_drafted }
  entries
}
