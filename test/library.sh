#!/bin/sh
# Adds the library to a new project, as a journal would, and runs README.md's example there.
set -eu
project=$(cd "$(dirname "$0")/.." && pwd)

stet new journal tool empty
cd journal
stet add "$project/src/review" review/journal
sed -n '/^```stet$/,/^```$/p' "$project/README.md" | grep -v '^```' > src/main.stet
stet run src/main.stet > out
printf 'Ann by 2026-03-16\nwith_referees\n' | diff - out
