#!/bin/sh
# Checks repairing and listing with a share of 5% against sorting, and that they take only seconds.
# That share is large enough to overtake the tolerance on the archive and on the year's log.
set -e
mkdir -p tmp
stet build bench/spikes.stet -o tmp/share
tmp/share 50
