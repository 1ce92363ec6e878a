#!/bin/sh
# Runs the largest surveys in which many lines are wrong. It needs PROGRAM and PORT, as the scripts in
# test/ do, and an empty folder to run in.
set -e
exec "$(dirname "$0")/../test/full_size.py" --slow
