// Finds the failures in a JUnit XML report, and what each of them printed.
import ./matching { Failure }
import ./xml { Element }

// A file that breaks before its root may have been a report, so this is false for it.
pub fn has_another_root(contents: [u8]) -> Bool {
  xml.root_name(contents) is some(root) and root != "testsuites" and root != "testsuite"
}

fn is_problem(element: Element) -> Bool { element.name is "failure" | "error" }

fn has_failed(element: Element, elements: [Element]) -> Bool {
  element.name is "testcase" | "testsuite"
    and element.children.any(child => is_problem(elements[child]))
}

fn name_of(failed: Element, path: Str) -> Text {
  (class, given) = (failed.attribute("classname"), failed.attribute("name"))
  name = if given.is_empty() { "unnamed" } else { given }
  if class.is_empty() { "{name} ({path})" } else { "{class}.{name} ({path})" }
}

// Ends the part's last line, so that no signature can match across two parts.
fn add_part(edit output: List<u8>, part: Str) {
  output.extend(part)
  if not part.is_empty() and not part.ends_with("\n") { output.push('\n') }
}

fn output_of(failed: Element, elements: [Element]) -> List<u8> {
  var output = List<u8>()
  for child in failed.children {
    if not is_problem(elements[child]) { continue }
    add_part(edit output, elements[child].attribute("message"))
    add_part(edit output, elements[child].text)
  }

  for stream in ["system-out", "system-err"] {
    for child in failed.children {
      if elements[child].name == stream { add_part(edit output, elements[child].text) }
    }
  }

  output
}

// `path` is the report's, as it's shown.
pub fn failures(elements: [Element], path: Str) -> List<Failure> {
  var found = List<Failure>(), uses = Map<Text, Int>()
  for element in elements {
    if not has_failed(element, elements) { continue }
    name = name_of(element, path)
    uses.increment(name)
    found.push(Failure {
      name: if uses[name] == 1 { name } else { "{name} #{uses[name]}" },
      output: output_of(element, elements),
    })
  }

  found
}
