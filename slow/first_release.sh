#!/bin/sh
# Runs test/every_call.sh as if each program were the first on a new machine. This machine's cache
# can keep a proof that a user's would never find. Run it from the project's top.
exec test/every_call.sh --fresh
