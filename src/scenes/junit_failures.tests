// Which failures a JUnit report gives, and what their outputs are.
import server/scenarios { CommandResult, run_command, write_file }
import ../main { with_tool }
import ./junit_helpers { nightly_report }

test "labels each failure in a JUnit report" with scenarios {
  with_tool(() => {
    write_file("known", "NET-12: Connection refused\n")
    write_file("night.junit", nightly_report)

    expect run_command("label known night.junit --junit") == CommandResult {
      stdout: """
        NET-12: Connection refused
          tests.login.test_guest (night.junit)

        Group 1 (2 failures)
          | KeyError: 'region'
          | cart/tax.py:<n>: in rate
          tests.cart.test_tax[eu] (night.junit)
          tests.billing.test_total (night.junit)

        Group 2 (1 failure)
          | worker crashed
          | lock still held
          | after <n> s
          tests.render.test_pdf (night.junit)

        4 failures: 1 known, 3 unmatched in 2 groups

        """,
    }
  })
}

test "reports in which no test failed give no failures" with scenarios {
  with_tool(() => {
    write_file("known", "")
    write_file(
      "out/a.xml",
      """
        <?xml version="1.0" encoding="UTF-8"?>
        <testsuite name="s" tests="2" failures="2"><testcase name="a"/><testcase name="b"><skipped/></testcase></testsuite>
        """,
    )
    write_file("out/b.xml", "<testsuites/>\n")

    expect run_command("label known out --junit") == CommandResult {
      stdout: """
        0 failures: 0 known, 0 unmatched

        """,
    }
  })
}

test "a report's escapes and CDATA are decoded once, and its color codes are accepted"
    with scenarios {
  with_tool(() => {
    write_file("known", "API-1: want <ok> & \"done\"\nWEB-2: &lt;p&gt;\nXML-3: CDATA\n")
    write_file(
      "r.xml",
      """
        \u{feff}<?xml version="1.0" encoding="UTF-8"?>
        <testsuite name="s">
        <testcase name="escaped"><failure>want &lt;ok&gt; &amp; "done"</failure></testcase>
        <testcase name="in &lt;message&gt;"><failure message="want &#60;ok&#x3e; &amp; &quot;done&quot;"/></testcase>
        <testcase name="pieces"><failure><![CDATA[want <ok>]]> &amp;<!-- note --> "done"</failure></testcase>
        <testcase name="twice"><failure>got &amp;lt;p&amp;gt;</failure></testcase>
        <testcase name="kept"><failure><![CDATA[got &lt;p&gt;]]></failure></testcase>
        <testcase name="once"><failure>got &lt;p&gt;<![CDATA[</failure></testcase><testcase name="x"><failure>]]></failure></testcase>
        <testcase name="raw color"><failure>\u{1b}[31mdisk is full\u{1b}[0m</failure></testcase>
        <testcase name="escaped color"><failure message="&#27;[1mdisk is full&#x1B;[0m&#10;giving up"/></testcase>
        </testsuite>
        """,
    )

    expect run_command("label known r.xml --junit") == CommandResult {
      stdout: """
        API-1: want <ok> & "done"
          escaped (r.xml)
          in <message> (r.xml)
          pieces (r.xml)

        WEB-2: &lt;p&gt;
          twice (r.xml)
          kept (r.xml)

        Group 1 (2 failures)
          | disk is full
          raw color (r.xml)
          escaped color (r.xml)

        Group 2 (1 failure)
          | got <p></failure></testcase><testcase name="x"><failure>
          once (r.xml)

        8 failures: 5 known, 3 unmatched in 2 groups

        """,
    }
  })
}

test "a failure in a report is labeled only by its own output" with scenarios {
  with_tool(() => {
    write_file("known", "NET-12: Connection refused\nDB-7: db.internal: Connection refused\n")
    write_file(
      "r.xml",
      """
        <?xml version="1.0" encoding="UTF-8"?>
        <testsuite name="shop.CartTest">
        <properties><property name="note" value="Connection refused"/></properties>
        <testcase classname="shop.CartTest" name="saves"><failure message="Connection refused"/><system-err>db.internal: Connection refused</system-err></testcase>
        <testcase classname="shop.CartTest" name="loads"><failure message="no cart"/><system-out>cache: Connection refused</system-out></testcase>
        <testcase classname="shop.CartTest" name="flaky"><flakyFailure message="Connection refused"><stackTrace>Connection refused</stackTrace></flakyFailure></testcase>
        <testcase classname="shop.CartTest" name="survives Connection refused"><failure type="Connection refused" message="wrong total"><!-- Connection refused --></failure><rerunFailure message="Connection refused"><system-out>Connection refused</system-out></rerunFailure></testcase>
        <testcase classname="shop.CartTest" name="split"><system-err>cleaning up</system-err><system-out>refused</system-out><failure>Connection </failure></testcase>
        <system-out>db.internal: Connection refused</system-out>
        </testsuite>
        """,
    )

    expect run_command("label known r.xml --junit") == CommandResult {
      stdout: """
        NET-12: Connection refused
          shop.CartTest.loads (r.xml)

        DB-7: db.internal: Connection refused
          shop.CartTest.saves (r.xml)

        Group 1 (1 failure)
          | wrong total
          shop.CartTest.survives Connection refused (r.xml)

        Group 2 (1 failure)
          | refused
          | Connection
          | cleaning up
          shop.CartTest.split (r.xml)

        4 failures: 2 known, 2 unmatched in 2 groups

        """,
    }
  })
}

test "without --junit, a report is one failure's output" with scenarios {
  with_tool(() => {
    write_file("r.xml", nightly_report)
    expect run_command("label known r.xml").stdout
      == "NET-1: refused\n  r.xml\n\n1 failure: 1 known, 0 unmatched\n"
  })
}
