#!/bin/sh
# Checks the real vector instructions against sorting, on all twenty million readings of the
# archive, and on logs of many lengths, up to a year's.
set -e
mkdir -p tmp
stet build bench/main.stet -o tmp/bench
tmp/bench

# A processor with AVX-512 would otherwise never run the version for AVX2.
stet build bench/main.stet --no-avx512 -o tmp/bench-avx2
tmp/bench-avx2
