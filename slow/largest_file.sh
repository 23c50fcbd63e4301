#!/bin/sh
# Runs test/run.py on a file of the largest size allowed. It needs 35 GB of temporary space.
# Usage: PROGRAM=tmp/main PORT=8099 slow/largest_file.sh
set -e
MIB=8192 "$(dirname "$0")/../test/run.py"
