#!/bin/sh
# Times need an optimized build, which tests and .stet scripts don't get.
set -e
stet build bench/crowds.stet -o tmp/crowds
tmp/crowds
