<?xml version="1.0" encoding="utf-8"?>
<testsuites>
  <testsuite name="pytest" tests="1">
    <testcase classname="tests.test_safety" name="test_dose_limit" />
  </testsuite>
</testsuites>
