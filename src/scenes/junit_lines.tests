// Which failures from JUnit reports share a line in what `label` prints.
import server/scenarios { CommandResult, run_command, write_file }
import ../main { with_tool }
import ./junit_helpers { failed_test, passed_test, write_report }

test "a test that fails in several reports has one line, whatever each printed" with scenarios {
  with_tool(() => {
    write_file("known", "NET-12: Connection refused\n")
    write_report("out/linux.xml", [
      passed_test("test_admin", class: "login"),
      failed_test("test_guest", "10.0.0.4:80: Connection refused", class: "login"),
    ])
    write_report("out/mac.xml", [
      failed_test("test_admin", "Connection refused", class: "login"),
      failed_test("test_guest", "10.0.0.9:80: Connection refused after 3 tries", class: "login"),
    ])
    write_report("out/windows.xml", [
      failed_test("test_guest", "Connection refused", class: "login"),
      passed_test("test_admin", class: "login"),
    ])

    expect run_command("label known out --junit") == CommandResult {
      stdout: """
        NET-12: Connection refused
          login.test_guest (out/linux.xml, out/mac.xml, out/windows.xml)
          login.test_admin (out/mac.xml)

        4 failures: 4 known, 0 unmatched

        """,
    }
  })
}

test "a suite that fails in several reports has one line, with each report once" with scenarios {
  with_tool(() => {
    write_file("known", "NET-12: Connection refused\n")
    suite = "<testsuite name='smoke'><error message='setup: Connection refused'/></testsuite>"
    for path in ["out/linux/r.xml", "out/mac/r.xml"] { write_file(path, suite) }

    expect run_command("label known out/mac/r.xml out --junit") == CommandResult {
      stdout: """
        NET-12: Connection refused
          smoke (out/mac/r.xml, out/linux/r.xml)

        2 failures: 2 known, 0 unmatched

        """,
    }
  })
}

test "unmatched failures share lines in the order that's read, and are all counted" with scenarios {
  with_tool(() => {
    write_file("known", "NET-12: Connection refused\n")
    write_report("linux.xml", [
      failed_test("total", "OSError: disk 1 is full", class: "billing"),
      failed_test("tax", "OSError: disk 2 is full", class: "cart"),
      failed_test("pdf", "worker crashed", class: "render"),
    ])
    write_report("win.xml", [
      failed_test("pdf", "worker crashed", class: "render"),
      failed_test("tax", "OSError: disk 7 is full", class: "cart"),
    ])

    expect run_command("label known win.xml linux.xml --junit") == CommandResult {
      stdout: """
        Group 1 (3 failures)
          | OSError: disk <n> is full
          cart.tax (win.xml, linux.xml)
          billing.total (linux.xml)

        Group 2 (2 failures)
          | worker crashed
          render.pdf (win.xml, linux.xml)

        5 failures: 0 known, 5 unmatched in 2 groups

        """,
    }
  })
}

test "a test has one line if just one of its reports is in color" with scenarios {
  with_tool(() => {
    colored = "cannot open &#27;[35m/tmp/&#27;[0m&#27;[95mkqzv.txt&#27;(B&#27;[m"
    plain = "cannot open /var/folders/zz/T/wmhr.txt"
    write_report("out/linux.xml", [failed_test("pay", colored)])
    write_report("out/mac.xml", [failed_test("pay", plain)])
    expect run_command("label known out --junit").stdout == """
      Group 1 (2 failures)
        | cannot open <tmp>
        pay (out/linux.xml, out/mac.xml)

      2 failures: 0 known, 2 unmatched in 1 group

      """
  })
}

test "a test that fails for different reasons has a line under each" with scenarios {
  with_tool(() => {
    messages = ["refused", "no route", "disk full", "refused", "lost the lock", "disk full"]
    for at, message in messages { write_report("out/{at}.xml", [failed_test("pay", message)]) }

    expect run_command("label known out --junit").stdout == """
      NET-1: refused
        pay (out/0.xml, out/3.xml)

      NET-1: no route
        pay (out/1.xml)

      Group 1 (2 failures)
        | disk full
        pay (out/2.xml, out/5.xml)

      Group 2 (1 failure)
        | lost the lock
        pay (out/4.xml)

      6 failures: 3 known, 3 unmatched in 2 groups

      """
  })
}

test "a second failure with one name goes with the other reports' second" with scenarios {
  with_tool(() => {
    write_file("known", "NET-12: Connection refused\n")
    for (path, count) in [("out/a.xml", 2), ("out/b.xml", 3), ("out/c.xml", 1)] {
      write_report(
        path,
        List.filled(count, failed_test("pay", "Connection refused", class: "cart")),
      )
    }

    expect run_command("label known out --junit") == CommandResult {
      stdout: """
        NET-12: Connection refused
          cart.pay (out/a.xml, out/b.xml, out/c.xml)
          cart.pay (out/a.xml, out/b.xml) #2
          cart.pay (out/b.xml) #3

        6 failures: 6 known, 0 unmatched

        """,
    }
  })
}

test "a bracket or a #2 in a name or a path is just text" with scenarios {
  with_tool(() => {
    write_file("known", "NET-12: Connection refused\n")
    write_report("out/a (arm).xml", [
      failed_test("adds (1, 2)", "Connection refused", class: "sum"),
      failed_test("loads", "Connection refused", class: "cart"),
      failed_test("issue #2", "Connection refused"),
    ])
    write_report("out/b.xml", [
      failed_test("adds (1, 3)", "Connection refused", class: "sum"),
      failed_test("loads", "Connection refused", class: "shop"),
      failed_test("adds (1, 2)", "Connection refused", class: "sum"),
      failed_test("issue", "Connection refused"),
      failed_test("issue", "Connection refused"),
    ])

    expect run_command("label known out --junit") == CommandResult {
      stdout: """
        NET-12: Connection refused
          sum.adds (1, 2) (out/a (arm).xml, out/b.xml)
          cart.loads (out/a (arm).xml)
          issue #2 (out/a (arm).xml)
          sum.adds (1, 3) (out/b.xml)
          shop.loads (out/b.xml)
          issue (out/b.xml)
          issue (out/b.xml) #2

        8 failures: 8 known, 0 unmatched

        """,
    }
  })
}

test "tests whose names only look alike keep their own lines" with scenarios {
  with_tool(() => {
    write_report("a.xml", [failed_test("pay&#9;now", "refused")])
    write_report("b.xml", [failed_test("pay now", "refused")])
    expect run_command("label known a.xml b.xml --junit").stdout.lines()[1..3]
      == ["  pay now (a.xml)", "  pay now (b.xml)"]
  })
}

test "without --junit, files with names like a test's keep their own lines" with scenarios {
  with_tool(() => {
    write_file("known", "NET-12: Connection refused\n")
    write_file("out/pay (linux.xml)", "Connection refused\n")
    write_file("out/pay (mac.xml)", "Connection refused\n")

    expect run_command("label known out") == CommandResult {
      stdout: """
        NET-12: Connection refused
          out/pay (linux.xml)
          out/pay (mac.xml)

        2 failures: 2 known, 0 unmatched

        """,
    }
  })
}
