#!/bin/sh
# Stet's tests run a lane at a time on one thread. This checks that the built code, on one core and on
# several, gives the benchmarks the answers that they had before any tuning.
set -e
dir=$(mktemp -d)
trap 'rm -rf "$dir"' EXIT

stet build bench/shift.stet -o "$dir/shift"
stet build bench/unusual.stet -o "$dir/unusual"
for cores in 1 4; do
  STET_CORES=$cores "$dir/shift" > "$dir/answers"
  STET_CORES=$cores "$dir/unusual" | sed 's/^[^|]*| //' >> "$dir/answers"
  diff test/answers.txt "$dir/answers"
done
