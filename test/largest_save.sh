#!/bin/sh
# Runs bench/rewind.stet in an optimized native build, which its limits are for. As a script of its
# own it wouldn't be optimized, and would take some seventy times as long.
set -eu

mkdir -p tmp
stet build bench/rewind.stet -o tmp/rewind
tmp/rewind
