#!/bin/sh
# Prints a matrix of 100,000 tests: 200 requirements, each tagged on one class that has 500.
set -eu

mkdir project
seq 200 | sed 's|.*|## SW-&: Stop, then "alarm"|' > project/requirements.md
tag="# @req $(seq 200 | sed 's|^|SW-|' | paste -s -d ' ' -)"
echo "def stop(): pass  $tag" > project/pump.py
{
  echo "class TestStop:  $tag"
  seq 500 | sed 's|.*|    def test_&(self): pass|'
} > project/test_pump.py

echo 'ID,Title,Parent,Result,Review,Reviewer,Date,Kind,Evidence,Run' > expected
{
  echo 'code,pump.py::stop,'
  seq 500 | LC_ALL=C sort | sed 's|.*|test,test_pump.py::TestStop.test_&,|'
} > evidence
for n in $(seq 200); do
  sed "s|^|SW-$n,\"Stop, then \"\"alarm\"\"\",,incomplete,unreviewed,,,|" evidence
done >> expected

cp -R project before
timeout 60 "$PROGRAM" project matrix > out 2> err
cmp expected out
cmp /dev/null err
diff -r before project
