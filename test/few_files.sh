#!/bin/sh
# The server refuses to start if callers on hold could take all of its connections.
set -e
export VOLUNTEER_TOKENS='{}' PRODUCER_TOKENS='{}'
ulimit -n 256

code=0
timeout 20 "$PROGRAM" --listen "127.0.0.1:$PORT" --max-waiting 250 2>errors || code=$?
test "$code" = 2
grep -q 'only allow --max-waiting' errors
