#!/bin/sh
# Times only mean something in an optimized build.
set -e
stet build bench/sweeps.stet -o tmp/sweeps
tmp/sweeps
