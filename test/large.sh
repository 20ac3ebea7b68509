#!/bin/sh
# Runs the benchmark, which fails if a call on the largest table in README.md is slow or wrong.
set -e
stet build bench/main.stet -o tmp/bench
tmp/bench
