#!/bin/sh
# Tests the output and exit codes of the built program, $PROGRAM. It runs in an empty folder.
set -eu

# Runs a command, saves what it prints in the files out and err, and checks its exit code.
expect_exit() {
  expected_code=$1
  shift
  code=0
  "$@" > out 2> err || code=$?
  if [ "$code" != "$expected_code" ]; then
    echo "$*: expected exit code $expected_code, but got $code: $(cat err)"
    exit 1
  fi
}

expect_text() {
  grep -qF -- "$2" "$1" || { echo "expected '$2' in $1, but got: $(cat "$1")"; exit 1; }
}

mkdir project
echo '## SW-1: Dose limit' > project/requirements.md
printf '# @req SW-1\ndef limit(): return 5\n' > project/dose.py
printf '# @req SW-1\ndef test_limit(): pass\n' > project/test_dose.py
expect_exit 1 "$PROGRAM" project status
expect_text out 'never reviewed'

expect_exit 0 "$PROGRAM" project approve SW-1 --by 'Ann Lee'
expect_exit 0 "$PROGRAM" project status

printf '# @req SW-1\ndef limit(): return 6\n' > project/dose.py
expect_exit 1 "$PROGRAM" project status
expect_text out 'changed: code dose.py::limit'

mkdir elsewhere
ln -s ../elsewhere project/shared
expect_exit 2 "$PROGRAM" project approve SW-1 --by 'Ann Lee'
expect_text err "shared can't be read"

expect_exit 2 "$PROGRAM" missing status
expect_text err 'no such file or folder'

expect_exit 0 "$PROGRAM" --help
expect_text out usage
