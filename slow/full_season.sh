#!/bin/sh
# Runs test/season.py on a major league's 162 days. Start it in an empty folder, with the built
# server in PROGRAM, a free port in PORT and an empty database in DATABASE_URL.
set -e
exec "$(dirname "$0")/../test/season.py" 162
