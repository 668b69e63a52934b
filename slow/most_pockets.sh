#!/bin/sh
# Runs the largest pit with as many pockets as a report can compare, under two slopes and under 32
# that flatten from bench to bench. Like the scripts in test/, it needs PROGRAM, PORT, URL and an
# empty database in DATABASE_URL.
set -e
POCKETS=2000 FLATTENING=1 exec "$(dirname "$0")/../test/largest.py"
