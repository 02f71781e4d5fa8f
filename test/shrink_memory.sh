#!/bin/sh
# A script in Stet is built without optimizing and takes more memory, so this measures a real build.
set -eu

if [ ! -r /proc/self/status ]; then
  echo "a process can't read its peak memory here" > "$SKIP_FILE"
  exit 0
fi

folder=$(mktemp -d)
trap 'rm -rf "$folder"' EXIT
stet build bench/shrink.stet -o "$folder/shrink"
"$folder/shrink"
