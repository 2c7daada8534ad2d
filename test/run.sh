#!/bin/sh
# Runs the built program, $PROGRAM, for longer and with more units than the other tests do.
set -eu

expect_line() {
  grep -qxF -- "$1" out || { echo "expected '$1', but the report ends: $(tail out)"; exit 1; }
}

"$PROGRAM" --units 5 --need 2 --turn 6h --for 30d > out
expect_line '  239 handovers'
expect_line '  never short of cooling'

"$PROGRAM" --units 100 --need 40 --turn 20m --for 1h > out
expect_line '  never short of cooling'

"$PROGRAM" --units 1000 --need 998 --for 20s > out
expect_line '00:00:17  unit 1000 was extra, and stands down'

# Every unit gets an order at once.
"$PROGRAM" --units 1000 --need 998 --for 23s --end-turn "$(seq -s, 1000)@19s" > out
[ "$(grep -c 'the operator ends' out)" = 998 ]
expect_line '00:00:19  the operator finds unit 1000 with no turn to end'
expect_line '00:00:21  HANDOVER: unit 1 rests, relieved by unit 999'

"$PROGRAM" --units 6 --need 3 --turn 1h --for 7d --loss 50 --repeat 30 --delay 10s > out
expect_line '  never short of cooling'

# With every kind of fault at once, the summary agrees with the lines above it.
"$PROGRAM" --units 8 --need 3 --for 7d --loss 10 --delay 2s --crash-every 1h --cut-every 1h > out
expect_line "  $(grep -c HANDOVER out) handovers"
grep -q "short of cooling $(grep -c 'cooling is restored' out) times" out

# While unit 1 is down for days, unit 5 still gets its rests, whichever way it came by its duty.
queue='--units 5 --need 3 --turn 1h --min-rest 45m'
"$PROGRAM" $queue --for 7d --crash 5@50m+5m --crash 1@55m+7d > out
expect_line '03:00:30  unit 4 starts, to relieve unit 5'
[ "$(grep -c 'ran for 12[56]h' out)" = 4 ]

"$PROGRAM" $queue --for 27h --crash 1@22h+7d --crash 5@22h+5s > out
expect_line '24:01:16  unit 4 starts, to relieve unit 5'
expect_line '  unit 5 ran for 17h 37s, 15 starts, 1 early'
expect_line '  56 handovers'
