// Generated nights, as files and as JUnit reports, checked against a plain model of the rules.
import server/scenarios { CommandResult, run_command, write_file }
import ../main { with_tool }
import ./junit_helpers { failed_test, passed_test, write_report }

// What a test may print, and how that's masked. The signatures overlap, and tie in length.
table Printed  | text: Str        | masked: Str {
  banner       | "RUN 1"          | "RUN <n>"
  other_banner | "RUN 22"         | "RUN <n>"
  disk         | "disk in /tmp/a" | "disk in <tmp>"
  full_disk    | "disk full"      | "disk full"
  lock         | "lock at 0x1f"   | "lock at <n>"
  panic        | "panic: no key"  | "panic: no key"
  rule         | "====="          | ""
}

table Registered | signature: Str {
  disk           | "disk"
  full           | "full"
  lock           | "lock"
  disk_full      | "disk full"
}

type Night = List<List<Printed>> where 1 <= it.size <= 8
type Issues = List<Registered> where it.size <= 3

fn write_issues(issues: [Registered]) {
  write_file(
    "known",
    List.filled_by(issues.size, at => "T-{at}: {issues[at].signature}\n").join(""),
  )
}

fn output_of(lines: [Printed]) -> Text { lines.map(line => line.text).join("\n") }

fn masked_set(lines: [Printed]) -> Set<Text> {
  Set.of(lines.filter(line => line is not :rule).map(line => "{line.masked}"))
}

// Returns the line of the known issues that should label the output.
fn expected_heading(issues: [Registered], output: Str) -> Text? {
  var heading: Text? = none, longest = 0
  for number, issue in issues {
    if issue.signature.size > longest and output.contains(issue.signature) {
      (heading, longest) = ("T-{number}: {issue.signature}", issue.signature.size)
    }
  }

  heading
}

data Block { heading: Text, shown: List<Text> = [], members: List<Int> = [] }

// Reads a listing of the files night/0, night/1 and so on. Its last block is the summary.
fn blocks_of(listing: Str) -> List<Block> {
  listing.split_text("\n\n").map(text => {
    lines = text.lines()
    var block = Block { heading: lines[0] }
    for line in lines[1..] {
      if line.strip_prefix("  | ") is some(shown) {
        block.shown.push(shown)
      } else {
        block.members.push(line.trim_prefix("  night/").to_int() else panic("unexpected: {line}"))
      }
    }

    block
  })
}

test "the listing has each failure once, under its own signature or group" (
  issues: Issues,
  night: Night,
) with scenarios {
  with_tool(() => {
    write_issues(issues)
    for index, lines in night { write_file("night/{index}", output_of(lines)) }
    result = run_command("label known night")
    expect result.exit_code == 0 and result.stderr == ""

    var blocks = blocks_of(result.stdout)
    summary = blocks.pop() else panic("a listing has a summary")
    expect blocks.flat_map(block => block.members).sorted() == List.filled_by(night.size, at => at)

    headings = night.map(lines => expected_heading(issues, output_of(lines)))
    groups = blocks.filter(block => block.heading.starts_with("Group "))
    for block in blocks {
      label = if groups.has(block) { none } else { block.heading }
      expect block.members.all(member => headings[member] == label)
    }

    for index, group in groups {
      expect group.heading == "Group {index + 1} ({group.members.size.with_noun("failure")})"
      first = masked_set(night[group.members[0]])
      shared =
        first.filter(line => group.members.all(member => masked_set(night[member]).has(line)))
      expect group.shown.size == min(shared.size, 3) and group.shown.all(line => shared.has(line))
      expect group.members.size == 1 or shared.size > 0
      for other, lines in night {
        is_alike = headings[other] is none and first.size > 0 and masked_set(lines) == first
        expect not is_alike or group.members.has(other)
      }
    }

    unmatched = headings.count(heading => heading is none)
    counts =
      "{night.size.with_noun("failure")}: {night.size - unmatched} known, {unmatched} unmatched"
    in_groups = if groups.is_empty() { "" } else { " in {groups.size.with_noun("group")}" }
    expect summary == Block { heading: "{counts}{in_groups}" }
  })
}

test "a night gets the same labels and groups from a report as from files" (
  issues: Issues,
  night: Night,
) with scenarios {
  with_tool(() => {
    write_issues(issues)
    var tests = ""
    for index, lines in night {
      write_file("night/{index}", output_of(lines))
      (message, rest) = (lines.first_items(1), lines[min(lines.size, 1)..])
      tests += """
        <testcase name="disk full"><system-out>lock</system-out></testcase>
        <testcase name="night/{index}">
          <system-err>{output_of(rest)}</system-err>
          <failure type="disk full" message="{output_of(message)}"/>
        </testcase>
        """
    }

    write_file("r.xml", "<testsuite>{tests}<system-out>disk full</system-out></testsuite>")
    result = run_command("label known r.xml --junit")
    expect CommandResult { ..result, stdout: result.stdout.replace(" (r.xml)", "") }
      == run_command("label known night")
  })
}

table Tested | title: Str {
  pay        | "pay"
  numbered   | "pay #2"
  bracketed  | "pay (0.xml)"
}

type Platform = List<(Tested, Printed)> where it.size <= 5
type Platforms = List<Platform> where 1 <= it.size <= 4

// A failure, and the " #2" or the like that its line ends with.
data Listed { title: Text, report: Text, suffix: Text }

// Takes the failures under one heading. Those with the same title and suffix share a line, which
// stands where the first of them would, and has their reports in the order they were read.
fn shared_lines_of(listed: [Listed]) -> List<Text> {
  var lines = List<Text>()
  for failure in listed {
    same = listed.filter(other => other.title == failure.title and other.suffix == failure.suffix)
    if same[0] != failure { continue }
    lines.push("  {failure.title} ({same.map(other => other.report).join(", ")}){failure.suffix}")
  }

  lines
}

test "several reports are labeled as files are, but with each test's lines joined" (
  issues: Issues,
  platforms: Platforms,
) with scenarios {
  with_tool(() => {
    write_issues(issues)
    write_file("night/.keep", "")
    var listed = List<Listed>(), reports = ""

    // The reports are named last first, so that they aren't read in the order of their names.
    for number, failed in reverse platforms {
      report = "{number}.xml"
      reports += " {report}"
      tests = failed.map(((tested, printed)) => failed_test(tested.title, printed.text))
      write_report(report, [passed_test("pay")] + tests)
      for at, (tested, printed) in failed {
        earlier = failed[..at].count(((other, _)) => other == tested)
        suffix = if earlier == 0 { "" } else { " #{earlier + 1}" }
        write_file("night/{listed.size.zero_pad(2)}", printed.text)
        listed.push(Listed { title: tested.title, report, suffix })
      }
    }

    expected = blocks_of(run_command("label known night").stdout).map(block => {
      above = [block.heading] + block.shown.map(line => "  | {line}")
      (above + shared_lines_of(block.members.map(member => listed[member]))).join("\n")
    })

    expect run_command("label known{reports} --junit")
      == CommandResult { stdout: "{expected.join("\n\n")}\n" }
  })
}
