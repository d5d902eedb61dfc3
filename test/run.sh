#!/bin/sh
# Tests the output and exit codes of the built program, $PROGRAM. It runs in an empty folder.
set -eu

"$PROGRAM" > out <<'END'
supply 12
valves 2
head front1 3.7 1.6 lawn
head front2 1.85 1.5 lawn
head cannon 14 0.8 lawn
plan
END
diff - out <<'END'
Supply 12.00 gpm, 2 valves, rates within 10%.
Zone 1: 5.55 gpm, 1.50 to 1.60 in/h, run 20 min
  lawn (0.50 in): front1, front2
Couldn't be placed:
  cannon (14.00 gpm, 0.80 in/h, lawn): it needs more than the whole supply
2 of 3 heads placed, on 1 valve.
END

code=0
echo 'supply lots' | "$PROGRAM" 2> err || code=$?
test "$code" = 1
grep -q '^line 1: the supply has to be a number' err

# A folder can't be read as input.
code=0
"$PROGRAM" < . 2> err || code=$?
test "$code" = 2
grep -q '^zones: ' err

# A link is opened but not written through, and a named pipe doesn't hold the session up.
echo end > real.zones
ln -s real.zones link.zones
mkfifo pipe.zones
code=0
printf 'open link\nsave\nopen pipe\nsave pipe\n' | "$PROGRAM" > out 2> err || code=$?
test "$code" = 1
test "$(cat out)" = 'Opened link.zones.'
test "$(grep -c "^line [234]: can't " err)" = 3
test "$(cat real.zones)" = end
