#!/bin/sh
# Runs the benchmark's two traces of 1,000,000 tasks. The counts are those that the package gave
# when each clock still stored a counter for every column.
set -e
stet build bench/checker.stet -o tmp/checker >/dev/null
answers=$(tmp/checker)
echo "$answers"
test "$answers" = "joins: 105243 races
gossip: 189550 concurrent"
