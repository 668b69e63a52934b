#!/bin/sh
# Times the best pit on the harder deposits in README.md's table. Like the scripts in test/, it needs
# PROGRAM, PORT, URL and an empty database in DATABASE_URL.
set -e
SLOW=1 exec "$(dirname "$0")/../test/best_pit.py"
