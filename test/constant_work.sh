#!/bin/sh
# Checks that accesses and looks do exactly as much work over a large cartridge as over a small one.
# It's counted by `stet eval --cost`, since a time would also depend on the cache and on other load.
set -eu

# An access takes about 13 units. This catches work that's large for any cartridge, such as a bank
# switch that copies its bank.
max_work_per_access=100

fail() { echo "$1" >&2; exit 1; }

# Runs the function `$load` with these arguments, and sets `work` and `accesses`.
measure() {
  report=$(stet eval bench/sweep.stet --cost --json "$load(:$1, $2, $3)") || fail "$report"
  work=$(echo "$report" | sed -n 's/.*"ending":"finished","work":\([0-9]*\).*/\1/p')
  accesses=$(echo "$report" | sed -n 's/.*"results":\["\([0-9]*\)"\].*/\1/p')
  [ -n "$work" ] && [ -n "$accesses" ] || fail "the sweep gave no counts: $report"
}

# Takes a function of bench/sweep.stet, a constructor, and then the cartridges' sizes in banks.
compare() {
  load=$1 constructor=$2 expected=
  shift 2
  for banks in "$@"; do
    measure "$constructor" "$banks" 0
    setup=$work
    measure "$constructor" "$banks" 1
    work=$((work - setup))
    echo "$load, Bus.$constructor, $banks banks: $work units of work in $accesses accesses"

    [ "$work" -gt "$accesses" ] || fail "the accesses weren't counted"
    [ "$work" -le $((accesses * max_work_per_access)) ] || fail "an access does too much work"
    [ "$work" -eq "${expected:=$work}" ] || fail "the work depends on the cartridge's size"
  done
}

# These go up to 256 MiB. Below 16 banks, from_list just calls new.
compare sweep new 2 64 1000 16384
compare sweep from_list 16 64 1000 16384
compare look_around new 2 64 16384
compare look_around from_list 16 64 16384
