// Finds the failures in a JUnit XML report, and what each of them printed.
import ./failure { Failure, Test }
import ./xml { Element }

part junit_rules

// A file that breaks before its root may have been a report, so this is false for it.
pub fn has_another_root(contents: [u8]) -> Bool {
  xml.root_name(contents) is some(root) and root != "testsuites" and root != "testsuite"
}

fn is_problem(element: Element) -> Bool { element.name is "failure" | "error" }

fn has_failed(element: Element, elements: [Element]) -> Bool {
  proved require has_children_in(element, elements)
  claim result == is_failure(element, elements)

  element.name is "testcase" | "testsuite"
    and element.children.any(child => is_problem(elements[child]))
}

fn name_of(failed: Element) -> Text {
  (class, given) = (failed.attribute("classname"), failed.attribute("name"))
  name = if given.is_empty() { "unnamed" } else { given }
  if class.is_empty() { name } else { "{class}.{name}" }
}

// Ends the part's last line, so that no signature can match across two parts.
fn add_part(edit output: List<u8>, part: Str) {
  claim output == old output + as_lines(part.bytes)

  output.extend(part)
  if not part.is_empty() and not part.ends_with("\n") { output.push('\n') }
}

fn stream_of(failed: Element, stream: Str, elements: [Element]) -> List<u8> {
  proved require has_children_in(failed, elements)
  claim result == failed.children.flat_map(at => stream_lines(at, stream, elements))

  var output = List<u8>()
  for child in failed.children {
    if elements[child].name == stream { add_part(edit output, elements[child].text) }
  }

  output
}

fn output_of(failed: Element, elements: [Element]) -> List<u8> {
  proved require has_children_in(failed, elements)
  claim result == own_output(failed, elements)

  var output = List<u8>()
  for done, child in failed.children {
    invariant output == failed.children[..done].flat_map(at => problem_lines(at, elements))

    if not is_problem(elements[child]) { continue }
    add_part(edit output, elements[child].attribute("message"))
    add_part(edit output, elements[child].text)
  }

  output + stream_of(failed, "system-out", elements) + stream_of(failed, "system-err", elements)
}

// `path` is the report's, as it's shown.
pub fn failures(elements: [Element], path: Str) -> List<Failure> {
  proved require xml.is_tree(elements)
  claim never panics

  // There's a failure for each element that's one, in order, and it has just its own output.
  spec failed = elements.filter(element => is_failure(element, elements))
  claim result.size == failed.size
    and every at, element in failed { result[at].output == own_output(element, elements) }

  // Each has its own test's name and this report's path. No two with one name have the same number,
  // so no two can share a line.
  claim every at, element in failed {
    result[at].test?.name == name_of(element) and result[at].path == path
  }

  claim result.all_distinct(failure => failure.test)

  var found = List<Failure>(), uses = Map<Text, Int>()
  for done, element in elements {
    spec seen = elements[..done].filter(earlier => is_failure(earlier, elements))

    invariant found.size == seen.size
      and every at, earlier in seen { found[at].output == own_output(earlier, elements) }

    invariant every failure in found {
      failure.test is some(test) and uses.has(test.name) and test.number <= uses[test.name]
    }

    if not has_failed(element, elements) { continue }
    name = name_of(element)
    uses.increment(name)
    number = uses[name]
    found.push(Failure { path, test: Test { name, number }, output: output_of(element, elements) })
  }

  found
}
