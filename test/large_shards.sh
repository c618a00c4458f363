#!/bin/sh
# Runs the benchmark, which checks its own reports. It has to be optimized to finish in seconds.
set -e
stet build bench/main.stet -o tmp/bench
tmp/bench
