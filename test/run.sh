#!/bin/sh
# Tries the built program's input, output and exit codes.
set -eu

examples=$(cd "$(dirname "$0")/../examples" && pwd)
work=$(mktemp -d)
trap 'rm -rf "$work"' EXIT
cd "$work"

"$PROGRAM" "$examples/algarve.json" > out
diff "$examples/algarve.txt" out

"$PROGRAM" --json < "$examples/algarve.json" > out
grep -q '"is_free": true' out

code=0
echo '{}' | "$PROGRAM" > out 2> err || code=$?
test "$code" = 1
test ! -s out
grep -q 'assessed_on' err

code=0
"$PROGRAM" missing 2> err || code=$?
test "$code" = 2

code=0
"$PROGRAM" "$examples/algarve.json" > /dev/full 2> err || code=$?
test "$code" = 3
