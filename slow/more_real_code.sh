#!/bin/sh
# Runs test/real_code.py on more of Python's library, which takes a few minutes. Run `stet build`
# first. These packages have mixins, and bases that a function makes.
set -eu

top=$(cd "$(dirname "$0")/.." && pwd)
work=$(mktemp -d)
trap 'rm -rf "$work"' EXIT
cd "$work"
PROGRAM="${PROGRAM:-$top/tmp/main}" python3 "$top/test/real_code.py" asyncio collections \
  concurrent/futures email multiprocessing re urllib wsgiref xml/dom xml/etree xml/sax xmlrpc
