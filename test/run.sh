#!/bin/sh
# Runs the built program, $PROGRAM, on the demo's files, with the real clock.
set -eu
demo=$(dirname "$0")/../demo

"$PROGRAM" editor "$demo/rules.json" "$demo/history.jsonl" M-17 > out
printf 'M-17: Short gaps between squarefree numbers\nVersion 2, accepted\n' | diff - out

# Each of README.md's examples prints what it shows.
sed -n '/^```console$/,/^```$/p' "$demo/../README.md" | grep -v '^```' > shown
test -s shown
sed -n 's|^\$ tmp/standing ||p' shown | while read -r arguments; do
  echo "\$ tmp/standing $arguments"
  (cd "$demo/.." && "$PROGRAM" $arguments 2>&1)
done > out
diff shown out

code=0
"$PROGRAM" editor "$demo/rules.json" missing 2> err || code=$?
test "$code" = 2
grep -q 'no such file or folder' err

# Output that's lost has its own exit code.
code=0
"$PROGRAM" editor "$demo/rules.json" "$demo/history.jsonl" M-17 > /dev/full 2> err || code=$?
test "$code" = 3
grep -q 'the output is incomplete' err
