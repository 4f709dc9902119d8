#!/bin/sh
# Runs test/asking_early.py with the largest tree. Start it from the project's top.
set -e
stet build
PROGRAM=tmp/main PORT=${PORT:-9000} COMPANIES=2000 test/asking_early.py
