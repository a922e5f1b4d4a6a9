#!/bin/sh
# Runs the built program, $PROGRAM, on the sample.
set -eu
sample=$(dirname "$0")/../sample

"$PROGRAM" check "$sample/store.json" | grep -qx 'OK: 17 questions, 3 regions'
"$PROGRAM" rate "$sample/store.json" "$sample/brawler.txt" > rated
grep -qx 'Northland: 16 (final)' rated
