#!/bin/sh
# Runs the most bits through the built program, $PROGRAM. It takes up to about a minute and 2.4 GB
# of memory, so the gate doesn't run it.
set -eu

report=$("$PROGRAM" -o /dev/null --ui 100 --setup 10 --hold 10 --bits 100000000)
[ "$report" = "Violations: 0 of 49996210 edges
Worst margin: 40 fs, clear of the mask (bit 2, folded to 0 fs)" ]
