#!/bin/sh
# The limits in bench/stalls.stet are for an optimized build, which a .stet script here doesn't get.
set -e
stet build bench/stalls.stet -o tmp/stalls

# The other scripts run beside this one and can hold it up, so it has three tries.
tmp/stalls || tmp/stalls || tmp/stalls
