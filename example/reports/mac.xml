<?xml version="1.0" encoding="UTF-8"?>
<testsuite name="nightly" tests="4" failures="0" errors="1">
  <testcase classname="cart" name="test_add"/>
  <testcase classname="cart" name="test_tax"/>
  <testcase classname="login" name="test_guest">
    <error message="setup failed"/>
    <system-err>10.0.0.9:443: Connection refused</system-err>
  </testcase>
  <testcase classname="billing" name="test_total"/>
</testsuite>
