#!/bin/sh
# bench/rounds.stet takes minutes unless it's optimized, which a .stet script here isn't.
set -e
stet build bench/rounds.stet -o tmp/rounds
tmp/rounds
