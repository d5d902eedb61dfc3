#!/bin/sh
# Runs 3,000 heads, as on a golf course, through each command of the built program, $PROGRAM.
set -eu

{
  printf 'supply 40\nvalves 250\n'
  awk 'BEGIN {
    split("0.40 0.42 0.45 1.50 1.58 1.65 1.75", rates)
    split("lawn shrubs beds", plantings)
    for (i = 1; i <= 3000; i++)
      printf "head h%d %.2f %s %s\n", i, (30 + i * 7919 % 471) / 100, rates[i % 7 + 1], plantings[i % 3 + 1]
  }'
  cat <<'END'
plan
split 1
1
yes
pin h10 to 250
yes
move h31 to 250
supply 30
yes
plan
unpin h10
remove h1 h2
supply 40
regroup
yes
plan
save course
END
} > in

"$PROGRAM" < in > out

# Everything fits at 40 gpm, before and after, but not at 30.
grep 'heads placed' out > totals
sed -n 1p totals | grep -q '^3,000 of 3,000 heads placed'
sed -n 2p totals | grep -q '^2,[0-9]* of 3,000 heads placed, on 250 valves'
sed -n 3p totals | grep -q '^2,998 of 2,998 heads placed'
awk '/^Supply/ { supply = $2 } /^Zone/ && $3 + 0 > supply + 0 { print; exit 1 }' out

# Another session gets the same plan from the file, and saves the same file.
printf 'open course\nplan\nsave copy\n' | "$PROGRAM" | sed '1d;$d' > reopened
grep -q '^2,998 of 2,998 heads placed' reopened
sed '$d' out | tail -n "$(wc -l < reopened)" | cmp - reopened
cmp course.zones copy.zones
