import scan
import ./listing
import ./scenes/junit_helpers { nightly_report }

fn failures_in(body: Str) -> List<Failure> {
  failures(xml.parse("<testsuites>{body}</testsuites>"), "r")
}

fn names(body: Str) -> Text {
  failures_in(body).map(failure => listing.full_name(failure)).join(", ")
}

test names {
  "<testcase classname='a' name='b'><failure/><error/></testcase>"                 => "a.b (r)"
  "<testcase classname='' name='b'><error/></testcase>"                            => "b (r)"
  "<testcase classname='a' name=''><error/></testcase>"                            => "a.unnamed (r)"
  "<testcase><skipped/><failure/></testcase>"                                      => "unnamed (r)"
  "<any><testcase name='a'><error/></testcase></any>"                              => "a (r)"
  "<testsuite name='s'><testcase name='a'><error/></testcase><error/></testsuite>" => "s (r), a (r)"
  "<testsuite failures='1'><testcase/><testcase><skipped/></testcase></testsuite>" => ""
  "<testcase><flakyFailure><failure/></flakyFailure></testcase>"                   => ""
  "<failure/><property><error/></property>"                                        => ""
}

test "failures with one name are numbered, however the name was made" {
  expect names("""
    <testcase classname="a" name="b.c"/>
    <testcase classname="a" name="b.c"><failure/></testcase>
    <testcase name="d"><failure/></testcase>
    <testcase classname="a.b" name="c"><failure/></testcase>
    <testsuite name="a.b.c"><failure/></testsuite>
    """)
    == "a.b.c (r), d (r), a.b.c (r) #2, a.b.c (r) #3"
}

fn output(body: Str) -> Text {
  failures_in("<testcase>{body}</testcase>")[0].output.utf8_lossy()
}

test output {
  "<failure/><system-out/>" => ""
  "<error message='1'>2</error><failure message='3&#10;'>4\n\n</failure>" => "1\n2\n3\n4\n\n"
  "<system-err>3</system-err><system-out>2</system-out><error>1</error>" => "1\n2\n3\n"
  "<error/><system-out>1</system-out><system-out message='x'>2</system-out>" => "1\n2\n"
  "x<error type='x'>1<!--x--><b>x</b></error><skipped message='x'>x</skipped>" => "1\n"
  "<error/><rerunError message='x'><system-out>x</system-out></rerunError>" => ""
  "<error/><testcase><error>x</error><system-out>x</system-out></testcase>" => ""
}

test "a report that's cut anywhere isn't taken for a whole one, or for other XML" {
  cut = nightly_report[..each(0..nightly_report.size)]
  expect not has_another_root(cut)
  expect xml.parse(cut) fails scan.ParseError { .. }
}

// A report is generated as a tree. The model below reads that tree, and never sees any XML.
table Tag   | written: Str {
  testcase  | "testcase"
  testsuite | "testsuite"
  failure   | "failure"
  error     | "error"
  out       | "system-out"
  err       | "system-err"
  flaky     | "flakyFailure"
}

table Title | written: Str              | shown: Str {
  missing   | ""                        | "unnamed"
  plain     | " name='a.b'"             | "a.b"
  in_class  | " name='b' classname='a'" | "a.b"
}

type Spelling = named | numbered | cdata

data Node {
  tag: Tag,
  title: Title,
  message: Text,
  text: Text,
  spelling: Spelling,
  children: List<Node>,
}

// No XML can hold these two.
fn writable(text: Str) -> Text { text.replace("\u{fffe}", "").replace("\u{ffff}", "") }

fn escaped(text: Str) -> Text {
  text.replace("&", "&amp;").replace("<", "&lt;").replace(">", "&gt;").replace("'", "&apos;")
}

fn Node.written(self) -> Text {
  text = writable(@text)
  spelled = match @spelling {
    :named => escaped(text)
    :numbered => text.char_list().map(c => "&#{Int(c)};").join("<!--x-->")
    :cdata => "<![CDATA[{text.replace("]]>", "]]]]><![CDATA[>")}]]>"
  }

  inside = @children.map(child => child.written()).join("")
  message = escaped(writable(@message))
  "<{@tag.written}{@title.written} message='{message}'>{inside}{spelled}</{@tag.written}>"
}

// Returns each failure's name and the parts of its output.
fn Node.failed(self) -> List<(Text, List<Text>)> {
  below = @children.flat_map(child => child.failed())
  problems = @children.filter(child => child.tag is :failure | :error)
  if @tag is not (:testcase | :testsuite) or problems.is_empty() { return below }
  parts = problems.flat_map(problem => [problem.message, problem.text])
    + @children.filter(child => child.tag == :out).map(child => child.text)
    + @children.filter(child => child.tag == :err).map(child => child.text)
  [("{@title.shown} (r)", parts)] + below
}

test "a report gives the failures of the tree that it was written from" (tests: List<Node>) {
  // Generated trees seldom have a failure in the right place, so each is also put in a failed test.
  crash = Node {
    tag: :error,
    title: :missing,
    message: "",
    text: "",
    spelling: :named,
    children: [],
  }

  nodes = tests + tests.map(node => Node { ..node, tag: :testcase, children: tests + [crash] })
  model = nodes.flat_map(node => node.failed())
  found = failures_in(nodes.map(node => node.written()).join(""))
  expect found.size == model.size
  for at, (name, parts) in model {
    earlier = model[..at].count(((other, _)) => other == name)
    expect listing.full_name(found[at]) == if earlier == 0 { name } else { "{name} #{earlier + 1}" }
    lines = parts.map(part => writable(part)).filter(part => not part.is_empty())
    expect found[at].output == lines.map(part => "{part.trim_suffix("\n")}\n").join("").bytes
  }
}
