#!/bin/sh
# Checks what it costs to save and load the busy month. It compares times, so run it on a quiet
# machine, from the top of the project.
set -e
stet build bench/month.stet -o tmp/month
tmp/month saved
