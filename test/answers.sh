#!/bin/sh
# Stet's tests run a lane at a time on one thread. This checks that the built code, on one core and on
# several, and with or without AVX-512, gives the benchmarks the answers in answers.txt.
set -e
dir=$(mktemp -d)
trap 'rm -rf "$dir"' EXIT

check() {
  STET_CORES=$1 "$dir/shift" > "$dir/answers"
  STET_CORES=$1 "$dir/unusual" | sed 's/^[^|]*| //' >> "$dir/answers"
  STET_CORES=$1 "$dir/routes" | sed 's/^[^|]*| //' >> "$dir/answers"
  diff test/answers.txt "$dir/answers"
}

for name in shift unusual routes; do stet build "bench/$name.stet" -o "$dir/$name"; done
check 1
check 4

for name in shift unusual routes; do stet build "bench/$name.stet" --no-avx512 -o "$dir/$name"; done
check 4
