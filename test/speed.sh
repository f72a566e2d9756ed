#!/bin/sh
# The time limits in speed/main.stet are for an optimized build, which a script doesn't get by itself.
set -e
stet build speed/main.stet -o tmp/speed
tmp/speed
