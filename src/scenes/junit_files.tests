// Which files are read as JUnit reports, and which of them stop the run.
import server/scenarios { CommandResult, read_file, run_command, write_file }
import ../main { known_file, refusal, with_tool }
import ./junit_helpers { nightly_report }

test "folders are searched for reports, and each failure in them is listed once" with scenarios {
  with_tool(() => {
    write_file("known", "NET-12: Connection refused\n")
    write_file(
      "out/coverage.xml",
      """
        <?xml version="1.0" encoding="UTF-8"?>
        <!DOCTYPE coverage SYSTEM "coverage-04.dtd">
        <coverage><testcase name="no"><failure/></testcase></coverage>
        """,
    )
    write_file(
      "out/linux.xml",
      """
        <testsuites>
        <testcase classname="" name="smoke"><failure>Connection refused</failure></testcase>
        <testsuite name="outer"><testsuite name="inner">
        <testcase classname="cart" name="pay"/>
        <testcase classname="cart" name="pay"><failure>Connection refused</failure></testcase>
        <testcase classname="cart" name="pay"><error>teardown hung</error></testcase>
        <testcase classname="cart" name="pay"><failure>Connection refused</failure></testcase>
        </testsuite></testsuite>
        </testsuites>
        """,
    )
    write_file(
      "out/mac/r.xml",
      """
        <testsuite name="mac">
        <testcase classname="cart" name="pay"><failure>Connection refused</failure></testcase>
        <testcase classname="cart"><failure/></testcase>
        <error message="setup crashed"/>
        <system-err>Connection refused</system-err>
        </testsuite>
        """,
    )
    write_file("out/.old.xml", "<testsuite")
    write_file("out/summary.txt", "Tests run: 7 <Connection refused\n")

    expect run_command("label known out out/linux.xml --junit") == CommandResult {
      stdout: """
        NET-12: Connection refused
          smoke (out/linux.xml)
          cart.pay (out/linux.xml, out/mac/r.xml)
          cart.pay (out/linux.xml) #3
          mac (out/mac/r.xml)

        Group 1 (1 failure)
          | teardown hung
          cart.pay (out/linux.xml) #2

        Group 2 (1 failure)
          cart.unnamed (out/mac/r.xml)

        7 failures: 5 known, 2 unmatched in 2 groups

        """,
    }
  })
}

test "a report counts once, however it's reached, and for each folder that has it" with scenarios {
  with_tool(() => {
    write_file("out/mac/r.xml", nightly_report)
    expected = run_command("label known out/mac/r.xml --junit")
    expect expected.stdout.ends_with("4 failures: 1 known, 3 unmatched in 2 groups\n")
    outputs = each("out/mac/r.xml out", "out out/mac", "out/ ./out/mac/r.xml out")
    expect run_command("label known {outputs} --junit") == expected
  })
}

test "a folder's other XML is skipped however it goes on, and so are the known issues"
    with scenarios {
  with_tool(() => {
    write_file("out/r.xml", nightly_report)
    expected = run_command("label known out/r.xml --junit")
    write_file("out/known.xml", known_file)
    write_file("out/cut.xml", "<coverage><packages")
    write_file("out/latin.xml", concat(["<coverage>", [0xe9], "</coverage>"]))
    expect run_command("label out/known.xml out --junit") == expected
  })
}

// Neither command prints or adds anything, though good.xml has failures.
fn expect_stop(outputs: Str, message: Str) {
  for command in ["label", "draft"] {
    expect run_command("{command} known good.xml {outputs} --junit") == refusal(2, message)
    expect read_file("known") == known_file
  }
}

test "a named file that isn't a whole report stops the run" with scenarios {
  with_tool([:replace("TICKET", "IO-3")], () => {
    write_file("good.xml", nightly_report)
    expect_stop("known", "known:1:1: bad XML: expected <")
    expect_stop("typo.xml", "typo.xml: no such file or folder")
    write_file("r.xml", "")
    expect_stop("r.xml", "r.xml:1:1: bad XML: it's cut short")
    write_file("r.xml", "<testsuite>\n<testcase><failure/></testcase>\n")
    expect_stop("r.xml", "r.xml:3:1: bad XML: it's cut short")
    write_file("r.xml", "<testsuite><testcase name='passed'>&x;</testcase></testsuite>")
    expect_stop("r.xml", "r.xml:1:39: bad XML: unknown escape &x;")
    write_file("r.xml", concat(["<testsuite>", [0xff], "</testsuite>"]))
    expect_stop("r.xml", "r.xml: it isn't UTF-8 text")
    write_file("r.xml", "<coverage/>")
    expect_stop("r.xml", "r.xml: it isn't a JUnit report")
  })
}

test "a folder with no report, or a broken one, stops the run" with scenarios {
  with_tool([:replace("TICKET", "IO-3")], () => {
    write_file("good.xml", nightly_report)
    write_file("windows/coverage.xml", "<coverage/>\n")
    write_file("windows/build.log", "the build broke\n")
    write_file("windows/.old.xml", nightly_report)
    write_file("windows/r.junit", nightly_report)
    expect_stop("windows", "windows: there's no JUnit report in it")

    write_file("windows/first.xml", nightly_report)
    expect_stop("windows windows/coverage.xml", "windows/coverage.xml: it isn't a JUnit report")
    write_file("windows/killed.xml", "")
    expect_stop("windows", "windows/killed.xml:1:1: bad XML: it's cut short")
    write_file("windows/killed.xml", "<testsu")
    expect_stop("windows", "windows/killed.xml:1:8: bad XML: it's cut short")
    write_file(
      "windows/killed.xml",
      """
        <?xml version="1.0" encoding="UTF-8"?>
        <testsuite name="s">
        <testcase name="a"><failure message="boom"/></testcase>

        """,
    )
    expect_stop("windows", "windows/killed.xml:4:1: bad XML: it's cut short")
    write_file("windows/killed.xml", concat([
      [0xff, 0xfe],
      "<testsuite/>".bytes.flat_map(byte => [byte, 0]),
    ]))
    expect_stop("windows", "windows/killed.xml: it isn't UTF-8 text")
  })
}
