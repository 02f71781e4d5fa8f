#!/bin/sh
# A script in Stet is built without optimizing or vectors, so the times are taken on a real build.
set -eu

folder=$(mktemp -d)
trap 'rm -rf "$folder"' EXIT
stet build bench/scan.stet -o "$folder/scan"
"$folder/scan"
