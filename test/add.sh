#!/bin/sh
# Adds the library to a new project, as its users do, and runs the demo there.
set -eu

library=$(cd "$(dirname "$0")/.." && pwd)
work=$(mktemp -d)
trap 'rm -rf "$work"' EXIT

stet new "$work/caller" tool empty
cd "$work/caller"
stet add "$library" insurer/offsets
sed 's|^import offsets|import insurer/offsets|' "$library/examples/demo.stet" > src/main.stet
stet run > printed

diff - printed <<END
repay 2250.00, keep 0.00
2000.00 a month from 2026-04
END
