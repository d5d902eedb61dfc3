#!/bin/sh
# Tests that the built program, $PROGRAM, plans 3,000 heads in good time, on any number of zones.
set -eu

# This counts processor time, so a busy machine doesn't fail it.
ulimit -t 10

# Takes the valves, and awk expressions for the flow, rate and planting of head i. Then checks that
# the plan has the given text. Any argument after that has more lines, to go before the plan.
check() {
  {
    printf 'supply 12\nvalves %s\ntolerance 0%%\n' "$1"
    awk "BEGIN { for (i = 1; i <= 3000; i++) print \"head h\" i, $2, $3, $4 }"
    printf '%s\nplan\n' "${6:-}"
  } > in
  "$PROGRAM" < in > out
  grep -q "$5" out
}

check 250 '(30 + i * 7919 % 471) / 100' 1.5 '"lawn"' '^1,[0-9]* of 3,000 heads placed, on 250 valves'

# A zone for each head is the most that there can be. Try that with each reason for leaving half of
# them out, and then with a valve for every one.
check 1500 7 1.5 '"lawn"' 'it would take each matching zone over the supply'
check 1500 1 'i / 100' '"lawn"' 'its rate matches no zone of its planting'
check 1500 1 1.5 '"bed" i' 'no zone waters its planting'
pins=$(awk 'BEGIN { for (z = 1; z <= 750; z++) print "pin h" 2 * z - 1, "h" 2 * z, "to", z }')
check 750 1 1.5 '"bed" i % 2' 'it fits only a zone with mixed plantings' "$pins"
check 3000 7 1.5 '"lawn"' '^3,000 of 3,000 heads placed, on 3,000 valves'

# The most work that finding the fewest valves can take: 50 plantings with 15 heads of each of four
# kinds. Then 1,000 plantings that each waste a valve, until they're regrouped.
check 700 '1.5 + i % 4 * 0.73' 1.5 '"bed" int((i - 1) / 60)' '^3,000 of 3,000 heads placed'
spread=$(awk 'BEGIN { for (i = 1; i <= 3000; i++) print "move h" i, "to", i; print "regroup\nyes" }')
check 3000 1 1.5 '"bed" i % 1000' '^3,000 of 3,000 heads placed, on 1,000 valves' "$spread"

# A planting for each head, with as many depths that are unused, and half of those taken away.
depths=$(awk 'BEGIN {
  for (i = 1; i <= 6000; i++) print "depth 1 bed" i
  for (i = 3001; i <= 4500; i++) print "depth default bed" i
}')
check 3000 1 1.5 '"bed" i' '^No head waters "bed6000"' "$depths"
test "$(grep -c '^No head waters' out)" = 1500

# A file with a zone, a pin and a depth for each head.
awk 'BEGIN {
  print "supply 12\nvalves 3000"
  for (i = 1; i <= 3000; i++)
    print "head h" i, "7 1.5 bed" i "\ndepth 1 bed" i "\nzone " i, "h" i "\npinned h" i
  print "end"
}' > big.zones
printf 'open big\nsave\nopen big\nplan\n' | "$PROGRAM" > out
grep -q '^3,000 of 3,000 heads placed, on 3,000 valves' out

# Every head in that file is changed at once, and keeps its zone and its pin.
names=$(awk 'BEGIN { for (i = 3000; i >= 1; i--) printf "h%d ", i }')
printf 'open big\nchange %s to 12 2\nsave\n' "$names" | "$PROGRAM" > out
test "$(grep -c ': 7.00 gpm, 1.50 in/h -> 12.00 gpm, 2.00 in/h$' out)" = 3000
test "$(grep -c '^head h[0-9]* 12.00 2.00 ' big.zones)" = 3000
test "$(grep -c '^zone \([0-9]*\) h\1$' big.zones)" = 3000
test "$(grep '^pinned' big.zones | wc -w)" -eq 3001

# One change pushes a head out of each of 1,500 zones.
pairs=$(awk 'BEGIN {
  for (z = 1; z <= 1500; z++) print "move h" 2 * z - 1, "h" 2 * z, "to", z
  printf "change"
  for (z = 1; z <= 1500; z++) printf " h%d", 2 * z
  print " to 7 1.5\nyes"
}')
check 2000 6 1.5 '"lawn"' '^2,500 of 3,000 heads placed, on 2,000 valves' "$pairs"
