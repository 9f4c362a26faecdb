#!/bin/sh
# Records 100,000 cases: 200 tagged tests in a mixin, each run by 50 heirs with 10 parameters.
set -eu

mkdir project
echo '## SW-1: Every model stops' > project/requirements.md
echo 'def stop(): pass  # @req SW-1' > project/pump.py
{
  echo 'class Contract:'
  seq 200 | sed 's|.*|    def test_&(self): pass  # @req SW-1|'
  seq 50 | sed 's|.*|class Test&(Contract): pass|'
} > project/test_pump.py

awk 'BEGIN {
  print "<testsuite>"
  for (heir = 1; heir <= 50; heir++) for (test = 1; test <= 200; test++) for (n = 1; n <= 10; n++) {
    printf "<testcase classname=\"test_pump.Test%d\" name=\"test_%d[%d]\">", heir, test, n
    print (heir == 7 && test == 9 && n == 3 ? "<failure/>" : "") "</testcase>"
  }
  print "</testsuite>"
}' > project/run.xml

timeout 60 "$PROGRAM" project record run.xml > out
grep -qx 'Recorded 199 passed, 1 failed, 0 skipped.' out || { cat out; exit 1; }
timeout 60 "$PROGRAM" project approve SW-1 --by Ann > out
grep -qx '  run failed: test_pump.py::Contract.test_9' out || { cat out; exit 1; }
