#!/bin/sh
# A scan of a large map is quick, and so are its start and each of its steps.
set -eu
. test/support/builds.sh

run_benchmark scan
