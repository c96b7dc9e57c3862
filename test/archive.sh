#!/bin/sh
# Checks the real vector instructions against sorting, on all twenty million readings.
set -e
mkdir -p tmp
stet build bench/main.stet -o tmp/bench
tmp/bench
