#!/bin/sh
# Runs test/who_runs_what.py on 120 suites that are compared exactly and 60 with `if`s, with four
# runs of each, which takes a few minutes. Run `stet build` first.
set -eu

top=$(cd "$(dirname "$0")/.." && pwd)
work=$(mktemp -d)
trap 'rm -rf "$work"' EXIT
cd "$work"
PROGRAM="${PROGRAM:-$top/tmp/main}" python3 "$top/test/who_runs_what.py" 120 60 4
