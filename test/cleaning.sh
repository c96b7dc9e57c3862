#!/bin/sh
# Checks cleaning against sorting, on the real vector instructions.
set -e
. test/shared/both_builds.sh
run_both_builds cleaning
