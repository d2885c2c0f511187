#!/bin/sh
# This test's limits are for an optimized build, which a .stet script here doesn't get.
set -e
stet build tests/optimized/holdups_at_full_size.stet -o tmp/holdups_at_full_size

# The other scripts run beside this one and can hold it up, so it has three tries.
tmp/holdups_at_full_size || tmp/holdups_at_full_size || tmp/holdups_at_full_size
