#!/bin/sh
# No flight may use up the footsteps. This tries the bounciest, and slow/flights.sh tries them all.
set -e
stet build tools/flights/main.stet -o tmp/flights
tmp/flights
