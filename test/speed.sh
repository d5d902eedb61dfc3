#!/bin/sh
# Tests that the built program, $PROGRAM, plans 3,000 heads in good time when valves are short.
set -eu

# This counts processor time, so a busy machine doesn't fail it.
ulimit -t 10

# Takes the valves, and awk expressions for the flow, rate and planting of head i. Then checks that
# the plan has the given text.
check() {
  {
    printf 'supply 12\nvalves %s\ntolerance 0%%\n' "$1"
    awk "BEGIN { for (i = 1; i <= 3000; i++) print \"head h\" i, $2, $3, $4 }"
    echo plan
  } > in
  "$PROGRAM" < in > out
  grep -q "$5" out
}

check 250 '(30 + i * 7919 % 471) / 100' 1.5 '"lawn"' '^1,[0-9]* of 3,000 heads placed, on 250 valves'
