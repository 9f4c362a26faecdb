#!/bin/sh
# Each name under an `if` counts with the whole `if`, which mustn't be worked out again for each.
set -eu

mkdir project
echo '## SW-1: Registers' > project/requirements.md
{
  echo 'if BOARD == 2:'
  seq 1000 | sed 's/.*/    REGISTER_& = &/'
  echo 'def read(): return REGISTER_1  # @req SW-1'
} > project/board.py
timeout 30 "$PROGRAM" project approve SW-1 --by Ann
