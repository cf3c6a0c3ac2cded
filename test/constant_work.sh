#!/bin/sh
# Checks that accesses do exactly as much work over a large cartridge as over a small one. The work
# is counted by `stet eval --cost`, since a time would also depend on the cache and on other load.
set -eu

# An access takes about 13 units. This catches work that's large for any cartridge, such as a bank
# switch that copies its bank.
max_work_per_access=100

fail() { echo "$1" >&2; exit 1; }

# Runs `sweep` with these arguments, and sets `work` and `accesses`.
measure() {
  report=$(stet eval bench/sweep.stet --cost --json "sweep(:$1, $2, $3)") || fail "$report"
  work=$(echo "$report" | sed -n 's/.*"ending":"finished","work":\([0-9]*\).*/\1/p')
  accesses=$(echo "$report" | sed -n 's/.*"results":\["\([0-9]*\)"\].*/\1/p')
  [ -n "$work" ] && [ -n "$accesses" ] || fail "the sweep gave no counts: $report"
}

# Takes a constructor, and then the cartridges' sizes in banks.
compare() {
  constructor=$1 expected=
  shift
  for banks in "$@"; do
    measure "$constructor" "$banks" 0
    setup=$work
    measure "$constructor" "$banks" 1
    work=$((work - setup))
    echo "Bus.$constructor, $banks banks: $work units of work in $accesses accesses"

    [ "$work" -gt "$accesses" ] || fail "the accesses weren't counted"
    [ "$work" -le $((accesses * max_work_per_access)) ] || fail "an access does too much work"
    [ "$work" -eq "${expected:=$work}" ] || fail "the work depends on the cartridge's size"
  done
}

# These go up to 256 MiB. Below 16 banks, from_list just calls new.
compare new 2 64 1000 16384
compare from_list 16 64 1000 16384
