// Says what a report's failures and outputs are, apart from the code that finds them.
part of junit

spec fn has_children_in(element: Element, elements: [Element]) -> Bool {
  every child in element.children { child < elements.size }
}

spec fn is_named(at: Int, name: Str, elements: [Element]) -> Bool {
  0 <= at < elements.size and elements[at].name == name
}

spec fn is_failure(element: Element, elements: [Element]) -> Bool {
  (element.name == "testcase" or element.name == "testsuite") and any child in element.children {
    is_named(child, "failure", elements) or is_named(child, "error", elements)
  }
}

spec fn as_lines(part: [u8]) -> [u8] {
  if part.size == 0 or part[part.size - 1] == '\n' { part } else { part + ['\n'] }
}

spec fn problem_lines(at: Int, elements: [Element]) -> [u8] {
  if not is_named(at, "failure", elements) and not is_named(at, "error", elements) { return [] }
  as_lines(elements[at].attribute("message").bytes) + as_lines(elements[at].text.bytes)
}

spec fn stream_lines(at: Int, stream: Str, elements: [Element]) -> [u8] {
  if is_named(at, stream, elements) { as_lines(elements[at].text.bytes) } else { [] }
}

spec fn own_output(failed: Element, elements: [Element]) -> [u8] {
  failed.children.flat_map(at => problem_lines(at, elements))
    + failed.children.flat_map(at => stream_lines(at, "system-out", elements))
    + failed.children.flat_map(at => stream_lines(at, "system-err", elements))
}

// Whether the element at `at` is one that holds output, and has the text in one piece.
spec fn has_printed(at: Int, text: [u8], elements: [Element]) -> Bool {
  if is_named(at, "failure", elements) or is_named(at, "error", elements) {
    elements[at].attribute("message").bytes.contains(text) or elements[at].text.bytes.contains(text)
  } else {
    (is_named(at, "system-out", elements) or is_named(at, "system-err", elements))
      and elements[at].text.bytes.contains(text)
  }
}

// A signature is one line. It can't match what the test didn't print, as by running from one part
// into the next, and it can't miss what the test did print.
pub proof fn matches_just_what_was_printed(failed: Element, elements: [Element], signature: [u8]) {
  require signature.size > 0, not signature.has('\n')
  claim own_output(failed, elements).contains(signature)
    == any child in failed.children { has_printed(child, signature, elements) }

  problems_match(failed.children, elements, signature)
  stream_matches(failed.children, "system-out", elements, signature)
  stream_matches(failed.children, "system-err", elements, signature)
}

spec fn is_ended(lines: [u8]) -> Bool { lines.size == 0 or lines[lines.size - 1] == '\n' }

// A match across the two would have to include the line end between them.
proof fn lines_match_apart(above: [u8], below: [u8], signature: [u8]) {
  require signature.size > 0, not signature.has('\n')
  require is_ended(above)
  claim (above + below).contains(signature)
    == (above.contains(signature) or below.contains(signature))
}

proof fn problems_match(children: [Size], elements: [Element], signature: [u8]) {
  decreases children.size
  require signature.size > 0, not signature.has('\n')

  spec lines = children.flat_map(at => problem_lines(at, elements))
  claim is_ended(lines)
  claim lines.contains(signature) == any child in children {
    (is_named(child, "failure", elements) or is_named(child, "error", elements))
      and has_printed(child, signature, elements)
  }

  if children.last() is some(last) {
    spec earlier = children[..children.size - 1]
    problems_match(earlier, elements, signature)
    spec above = earlier.flat_map(at => problem_lines(at, elements))
    lines_match_apart(above, problem_lines(last, elements), signature)
  }
}

proof fn stream_matches(children: [Size], stream: Str, elements: [Element], signature: [u8]) {
  decreases children.size
  require signature.size > 0, not signature.has('\n')

  spec lines = children.flat_map(at => stream_lines(at, stream, elements))
  claim is_ended(lines)
  claim lines.contains(signature) == any child in children {
    is_named(child, stream, elements) and elements[child].text.bytes.contains(signature)
  }

  if children.last() is some(last) {
    spec earlier = children[..children.size - 1]
    stream_matches(earlier, stream, elements, signature)
  }
}
