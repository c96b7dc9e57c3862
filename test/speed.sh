#!/bin/sh
# Checks that every call is fast enough.
set -e
. test/shared/both_builds.sh
run_both_builds speed
