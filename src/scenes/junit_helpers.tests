// Writes JUnit reports. A test spells out its XML only if the shape of that is its subject.
import server/scenarios { write_file }

fn class_attribute(class: Str) -> Text {
  if class.is_empty() { "" } else { " classname='{class}'" }
}

pub fn failed_test(name: Str, message: Str, class: Str = "") -> Text {
  "<testcase{class_attribute(class)} name='{name}'><failure message='{message}'/></testcase>"
}

pub fn passed_test(name: Str, class: Str = "") -> Text {
  "<testcase{class_attribute(class)} name='{name}'/>"
}

pub fn write_report(path: Str, tests: [Text]) {
  write_file(path, "<testsuite name='night'>\n{tests.join("\n")}\n</testsuite>")
}

pub const nightly_report = """
  <?xml version="1.0" encoding="UTF-8"?>
  <testsuites>
  <testsuite name="nightly" tests="7" failures="1" errors="0">
  <testcase classname="tests.cart" name="test_add" time="0.1"><system-out>Connection refused, retrying</system-out></testcase>
  <testcase classname="tests.cart" name="test_tax[eu]"><failure message="KeyError: 'region'">cart/tax.py:41: in rate</failure></testcase>
  <testcase classname="tests.cart" name="test_gift"><skipped message="Connection refused"/></testcase>
  <testcase classname="tests.login" name="test_guest"><error message="setup failed">OSError: Connection refused</error></testcase>
  <testcase classname="tests.render" name="test_pdf"><system-out>loading fonts</system-out><failure message="worker crashed"/><error message="lock still held">after 30 s</error></testcase>
  <testcase classname="tests.billing" name="test_total"><failure message="KeyError: 'region'">cart/tax.py:57: in rate</failure></testcase>
  <testcase classname="tests.billing" name="test_empty"/>
  </testsuite>
  </testsuites>
  """
