#!/bin/sh
# This test takes minutes unless it's optimized, which a .stet script here isn't.
set -e
stet build tests/optimized/holdups_in_long_games.stet -o tmp/holdups_in_long_games
tmp/holdups_in_long_games
