#!/bin/sh
# Each name in a block counts with the whole block, which mustn't be worked out again for each.
set -eu

mkdir project
echo '## SW-1: Registers' > project/requirements.md

# Takes a block's first line, the line to repeat in it with & for a number, and its last line.
try_block() {
  { echo "$1"; seq 1000 | sed "s/.*/    $2/"; echo "$3"; } > project/board.py
  echo 'def read(): return REGISTER_1  # @req SW-1' >> project/board.py
  timeout 30 "$PROGRAM" project approve SW-1 --by Ann || { echo "failed for: $1"; exit 1; }
}

try_block 'try:' 'REGISTER_& = &' 'except NameError: pass'
try_block 'if BOARD == 2:' 'REGISTER_& = &' ''
try_block 'with board():' 'def REGISTER_&(): return &' ''
try_block 'for board in BOARDS:' 'REGISTER_& = find(&)' ''
