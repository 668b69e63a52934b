#!/bin/sh
# Runs the largest pit with as many pockets as a report can compare, under two slopes and under 32
# that flatten from bench to bench, and then a pit with the largest values. Like the scripts in
# test/, it needs PROGRAM, PORT, URL and an empty database in DATABASE_URL.
set -e
POCKETS=2000 SLOW=1 exec "$(dirname "$0")/../test/largest.py"
