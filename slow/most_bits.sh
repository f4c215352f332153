#!/bin/sh
# Runs the most bits through the built program, $PROGRAM. Each run takes up to about a minute and
# 2.4 GB of memory, so the gate doesn't run this.
set -eu

run() { "$PROGRAM" -o /dev/null --ui 100 --setup 10 --hold 10 --bits 100000000 "$@"; }

report=$(run)
[ "$report" = "Violations: 0 of 49996210 edges
Worst margin: 40 fs, clear of the mask (bit 2, folded to 0 fs)" ]

report=$(run --jitter 20 --wander 90)
[ "$report" = "Violations: 11896939 of 49996210 edges
Worst margin: -10 fs, inside the mask (bit 159, folded to 50 fs)
Slips: 20168331 of 49996210 edges, 10084161 early and 10084170 late (first at bit 2)" ]

report=$(run --jitter 5 --wander 90 --wander-period 20000 --track 133)
[ "$report" = "Violations: 0 of 49996210 edges
Worst margin: 9 fs, clear of the mask (bit 51574230, folded to 69 fs)
Tracking: offset -90 to 90 fs, leaving shifts of -31 to 30 fs" ]

folder=$(mktemp -d)
trap 'rm -r "$folder"' EXIT
thinned=$("$PROGRAM" -o "$folder/eye.svg" --ui 100 --setup 10 --hold 10 --bits 100000000 \
  --jitter 5 --wander 90 --wander-period 20000 --track 133 --thin 2000)
[ "$thinned" = "$report" ]
grep -q '>Showing 2001 of 49996210 edges (thin 2000)<' "$folder/eye.svg"
[ "$(grep -c '^<path d=' "$folder/eye.svg")" = 2001 ]
