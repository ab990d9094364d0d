#!/bin/sh
# Tests the output and exit codes of the built program, $PROGRAM. It runs in an empty folder.
set -eu
valley="$(dirname "$0")/../examples/valley.json"

code=0
"$PROGRAM" "$valley" "Boil all water." > report || code=$?
test "$code" = 1
grep -q '^clinic  *insulin, ice' report
grep -q '^island  *never$' report

code=0
"$PROGRAM" missing "Boil all water." 2> error || code=$?
test "$code" = 2
grep -q 'no such file or folder' error
