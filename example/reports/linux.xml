<?xml version="1.0" encoding="UTF-8"?>
<testsuite name="nightly" tests="4" failures="2" errors="1">
  <testcase classname="cart" name="test_add">
    <system-out>Connection refused, retrying</system-out>
  </testcase>
  <testcase classname="cart" name="test_tax">
    <failure message="KeyError: 'region'">cart/tax.py:41: in rate</failure>
  </testcase>
  <testcase classname="login" name="test_guest">
    <error message="setup failed"/>
    <system-err>auth.internal:443: Connection refused</system-err>
  </testcase>
  <testcase classname="billing" name="test_total">
    <failure message="KeyError: 'region'">cart/tax.py:57: in rate</failure>
  </testcase>
</testsuite>
