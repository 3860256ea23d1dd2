// How `draft` works on JUnit reports.
import server/scenarios { CommandResult, read_file, run_command, write_file }
import ../main { refusal, with_tool }
import ./junit_helpers { failed_test, nightly_report, write_report }

test "a draft works on a report's groups" with scenarios {
  with_tool([:replace("TICKET", "CART-5")], () => {
    write_file("known", "NET-12: Connection refused\n")
    write_file("night.junit", nightly_report)
    expect run_command("draft known night.junit --junit --group 3")
      == refusal(2, "there's no group 3: found 2 groups")
    expect run_command("draft known night.junit --junit") == CommandResult {
      stdout: """
        Added CART-5: KeyError: 'region'
          tests.cart.test_tax[eu] (night.junit)
          tests.billing.test_total (night.junit)

        4 failures: 3 known, 1 unmatched in 1 group

        """,
    }

    expect read_file("known") == "NET-12: Connection refused\nCART-5: KeyError: 'region'\n"
  })
}

test "a draft names each report's failure on a line of its own" with scenarios {
  // The editor fails at first, so that its draft is kept.
  with_tool([:replace_and_crash("TICKET", "QUIT"), :replace("TICKET", "CART-5")], () => {
    for path in ["a.xml", "b.xml"] {
      write_report(path, List.filled(2, failed_test("pay", "no cart")))
    }

    names = ["pay (a.xml)", "pay (a.xml) #2", "pay (b.xml)", "pay (b.xml) #2"]
    stderr = run_command("draft known a.xml b.xml --junit").stderr
    (_, some(file)) = stderr.trim().cut_text("the draft is in ") else panic("{stderr}")
    shown = read_file(file) else panic("a failed editor's draft is kept")
    expect shown.starts_with("# Group 1 (4 failures)\n#   {names.join("\n#   ")}\n#\n")
    expect shown.lines().has("# The end of pay (a.xml):")

    expect run_command("draft known a.xml b.xml --junit").stdout
      == "Added CART-5: no cart\n  {names.join("\n  ")}\n\n4 failures: 4 known, 0 unmatched\n"
  })
}

test "a line that's pasted from a report's decoded output is refused" with scenarios {
  with_tool([:save("KeyError:  'user'"), :quit], () => {
    write_file("r.xml", "<testsuite><error message='KeyError: &apos;user&apos;'/></testsuite>")
    expect run_command("draft known r.xml --junit") == refusal(
      1,
      "drafted: KeyError:  'user'\ntriage: nothing was added: "
        + "this is just a failure's output, so put a ticket's name in front of it: KeyError:  'user'",
    )
  })
}
