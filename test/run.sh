#!/bin/sh
# Tests the output and exit codes of the built program, $PROGRAM. It runs in an empty folder.
set -eu
valley="$(dirname "$0")/../examples/valley.json"

code=0
"$PROGRAM" "$valley" "Boil all water." > report || code=$?
test "$code" = 1
grep -q '^clinic  *insulin, ice' report
grep -q '^island  *never$' report

code=0
"$PROGRAM" missing "Boil all water." 2> error || code=$?
test "$code" = 2
grep -q 'no such file or folder' error

# A report that's larger than a pipe waits for its reader, however many signals come meanwhile.
python3 -c 'import json
print(json.dumps({"base": {"hears": {}}, "shelters": [{"name": f"{n:0999}", "needs": "", "hears": {}} for n in range(2000)]}))' > deaf.json
mkfifo pipe
"$PROGRAM" deaf.json "Boil all water." > pipe &
exec 3< pipe
read -r _ <&3
kill -TERM $!
sleep 6
kill -HUP $!
test "$(grep -c ' never$' <&3)" = 2000
