// Says what a report's failures and outputs are, apart from the code that finds them.
part of junit

spec fn has_children_in(element: Element, elements: [Element]) -> Bool {
  every child in element.children { child < elements.size }
}

spec fn is_named(at: Int, name: Str, elements: [Element]) -> Bool {
  0 <= at < elements.size and elements[at].name == name
}

spec fn is_failure(element: Element, elements: [Element]) -> Bool {
  (element.name == "testcase" or element.name == "testsuite") and any child in element.children {
    is_named(child, "failure", elements) or is_named(child, "error", elements)
  }
}

spec fn as_lines(part: [u8]) -> [u8] {
  if part.size == 0 or part[part.size - 1] == '\n' { part } else { part + ['\n'] }
}

spec fn problem_lines(at: Int, elements: [Element]) -> [u8] {
  if not is_named(at, "failure", elements) and not is_named(at, "error", elements) { return [] }
  as_lines(elements[at].attribute("message").bytes) + as_lines(elements[at].text.bytes)
}

spec fn stream_lines(at: Int, stream: Str, elements: [Element]) -> [u8] {
  if is_named(at, stream, elements) { as_lines(elements[at].text.bytes) } else { [] }
}

spec fn own_output(failed: Element, elements: [Element]) -> [u8] {
  failed.children.flat_map(at => problem_lines(at, elements))
    + failed.children.flat_map(at => stream_lines(at, "system-out", elements))
    + failed.children.flat_map(at => stream_lines(at, "system-err", elements))
}
