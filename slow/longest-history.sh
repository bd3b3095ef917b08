#!/bin/sh
# Runs test/long-history.py at its full size, which takes over a minute.
# It needs psql, the built program's path in PROGRAM and an empty database in DATABASE_URL.
YEARS=15 exec python3 "$(dirname "$0")/../test/long-history.py"
