#!/bin/sh
# Runs test/largest_substation.py with all of its valves but one corrected and withdrawn.
cd "$(dirname "$0")/.." || exit
MISTAKES=999 exec stet test --scripts --only largest_substation --script-env MISTAKES
