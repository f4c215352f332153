#!/bin/sh
# Runs the built program, $PROGRAM, in an empty folder.
set -eu

"$PROGRAM" -o eye.svg --ui 100 --setup 50 --hold 10 --bits 20 > report
grep -qx 'Violations: 11 of 11 edges' report

code=0
"$PROGRAM" -o eye.svg --ui 0 --setup 1 --hold 1 2> error || code=$?
[ "$code" = 2 ]
grep -q 'has to be at least 1' error

# A pipe is refused, and there's no report.
mkfifo pipe
code=0
timeout 20 "$PROGRAM" -o pipe --ui 9 --setup 1 --hold 1 > report 2> error || code=$?
[ "$code" = 1 ]
[ ! -s report ]
[ -p pipe ]
grep -q "the picture wasn't saved" error
