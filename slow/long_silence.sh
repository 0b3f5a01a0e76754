#!/bin/sh
# Runs test/dead_link.py with five minutes of silence after each break. It needs the built program's
# path in PROGRAM.
SILENT_SECONDS=300 exec "$(dirname "$0")/../test/dead_link.py"
