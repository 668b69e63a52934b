#!/bin/sh
# Checks that ordinary deposits of the largest size get their best pit within a minute. Like the
# scripts in test/, it needs PROGRAM, PORT, URL and an empty database in DATABASE_URL.
# SEED draws other deposits.
set -e
SLOW=1 exec "$(dirname "$0")/../test/timely.py"
