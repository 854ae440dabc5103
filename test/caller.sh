#!/bin/sh
# Adds the library to another project, and runs README.md's example there.
set -eu

library=$(cd "$(dirname "$0")/.." && pwd)
work=$(mktemp -d)
trap 'rm -rf "$work"' EXIT

stet new "$work/caller" tool empty
cd "$work/caller"
stet add "$library" travel/holiday_altered

sed -n '/^```stet$/,/^```$/{/^```/!p;}' "$library/README.md" > src/refunds.stet
cp "$library/examples/algarve.json" src/
cat > src/main.stet <<'END'
import ./refunds { refund_on_canceling }

const example: [u8] = embed "algarve.json"

fn main() { Console.print("{refund_on_canceling(example.utf8_lossy())}") }
END

test "$(stet run src/main.stet)" = 1500.00
