#!/bin/sh
# Runs the built program, $PROGRAM, on the sample.
set -eu
sample=$(dirname "$0")/../sample

"$PROGRAM" check "$sample/store.json" | grep -qx 'OK: 17 questions, 3 regions'
"$PROGRAM" rate "$sample/store.json" "$sample/brawler.txt" > rated
grep -qx 'Northland: 16 (final)' rated
"$PROGRAM" reach "$sample/store.json" "$sample/brawler.txt" "$sample/goals.json" > planned
grep -qx 'Then Northland: 7, Westmark: Everyone, Southport: PG' planned

# Reading a folder fails. The answers so far aren't saved anywhere, so they have to be printed.
echo 'fear = very' > answers
status=0
"$PROGRAM" ask "$sample/store.json" --answers answers < . > stopped 2> complaint || status=$?
[ "$status" = 2 ]
grep -q 'standard input' complaint
grep -qx 'fear = very' stopped
