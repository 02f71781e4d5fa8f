#!/bin/sh
# Growing and shrinking a large map need no more memory than README.md says.
set -eu
. test/support/builds.sh

if [ ! -r /proc/self/status ]; then
  echo "a process can't read its peak memory here" > "$SKIP_FILE"
  exit 0
fi

run_benchmark shrink
