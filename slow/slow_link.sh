#!/bin/sh
# Runs test/slow_link.py at the links' real speeds. It takes eight minutes.
# Usage: PROGRAM=tmp/main PORT=8099 slow/slow_link.sh
set -e
SPEED=1 "$(dirname "$0")/../test/slow_link.py"
