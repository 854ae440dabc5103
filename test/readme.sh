#!/bin/sh
# Runs README.md's first dossier, and compares the report with the one that it shows.
set -eu

readme=$(cd "$(dirname "$0")/.." && pwd)/README.md
work=$(mktemp -d)
trap 'rm -rf "$work"' EXIT
cd "$work"

first_block() {
  awk -v fence='```'"$1" 'inside && /^```$/ { exit } inside; $0 == fence { inside = 1 }' "$readme"
}

first_block json > trip.json
first_block text > shown
"$PROGRAM" trip.json > printed
diff shown printed
