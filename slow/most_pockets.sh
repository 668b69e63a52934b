#!/bin/sh
# Runs the largest pit with as many pockets as a report can compare. Like the scripts in test/, it
# needs PROGRAM, PORT, URL and an empty database in DATABASE_URL.
set -e
POCKETS=2000 exec "$(dirname "$0")/../test/largest.py"
