#!/bin/sh
# Runs test/run.py with the most applications that the server allows, which takes several minutes.
# Start it in an empty folder, with the built server's path in PROGRAM and a free port in PORT.
set -e
APPLICANTS=2000 exec "$(dirname "$0")/../test/run.py"
