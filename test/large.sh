#!/bin/sh
# Runs the benchmarks in bench/, on large tables, many inspections and large samples. They fail if a
# call is too slow, or gives the wrong answer.
set -e
stet build bench/main.stet -o tmp/bench
tmp/bench
