#!/bin/sh
# Checks repairing and listing on the real vector instructions against sorting, and that they keep
# up with cleaning.
set -e
mkdir -p tmp
stet build bench/spikes.stet -o tmp/spikes
tmp/spikes

# A processor with AVX-512 would otherwise never run the version for AVX2.
stet build bench/spikes.stet --no-avx512 -o tmp/spikes-avx2
tmp/spikes-avx2
