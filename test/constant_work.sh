#!/bin/sh
# Checks that accesses and looks do exactly as much work over a large cartridge as over a small one.
# It's counted by `stet eval --cost`, since a time would also depend on the cache and on other load.
set -eu

# A call is one read, write or look, and takes 15 to 25 units. This catches work that's large for
# any cartridge, such as a bank switch that copies its bank.
max_work_per_call=100

fail() { echo "$1" >&2; exit 1; }

# Runs the function `$load` with these arguments, and sets `work` and `calls`.
measure() {
  report=$(stet eval test/constant_work/loads.stet --cost --json "$load(:$1, $2, $3)") ||
    fail "$report"
  work=$(echo "$report" | sed -n 's/.*"ending":"finished","work":\([0-9]*\).*/\1/p')
  calls=$(echo "$report" | sed -n 's/.*"results":\["\([0-9]*\)"\].*/\1/p')
  [ -n "$work" ] && [ -n "$calls" ] || fail "$load gave no counts: $report"
}

# Takes a function of loads.stet, a constructor, and then the cartridges' sizes in banks.
compare() {
  load=$1 constructor=$2 expected=
  shift 2
  for banks in "$@"; do
    measure "$constructor" "$banks" 0
    setup=$work
    measure "$constructor" "$banks" 1
    work=$((work - setup))
    echo "$load, Bus.$constructor, $banks banks: $work units of work in $calls calls"

    [ "$work" -gt "$calls" ] || fail "the calls weren't counted"
    [ "$work" -le $((calls * max_work_per_call)) ] || fail "a call does too much work"
    [ "$work" -eq "${expected:=$work}" ] || fail "the work depends on the cartridge's size"
  done
}

# These go up to 256 MiB. Below 16 banks, from_list just calls new.
compare sweep new 2 64 1000 16384
compare sweep from_list 16 64 1000 16384
compare look_around new 2 64 16384
compare look_around from_list 16 64 16384
