#!/bin/sh
# Times every flight that play can give. Run it from the project's top after changing the menu, the
# racks or the physics.
set -e
stet build tools/flights/main.stet -o tmp/flights
tmp/flights --all
