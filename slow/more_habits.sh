#!/bin/sh
# Draws every mix of costs and limits for test/habit.stet, where the gate has time for a few.
# Run this from the package's folder.
set -eu

stet build test/habit.stet -o tmp/habit
tmp/habit 35
