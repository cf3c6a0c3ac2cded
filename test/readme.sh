#!/bin/sh
# Runs README.md's examples. The second runs several times, to meet what an earlier run saved.
set -eu

rm -rf tmp/readme
mkdir -p tmp/readme
awk '
  /^```stet/ { file = "tmp/readme/example" ++count ".stet"; next }
  /^```/ { file = "" }
  file { sub("^import local/", "import "); print > file }
' README.md
cd tmp/readme

fail() { echo "$1" >&2; exit 1; }

# Takes an example's name, and what it should print.
check() {
  stet run "$1.stet" > printed || fail "$1 failed"
  printed=$(sed 's/ *$//' printed)
  [ "$printed" = "$2" ] || fail "$1 printed '$printed', and not '$2'"
}

# Takes an example's name, and the reason that it should give for refusing machine.save.
check_refusal() {
  cp machine.save before
  status=0
  stet run "$1.stet" > printed 2> logged || status=$?
  cmp -s before machine.save || fail "$1 changed a file that it should refuse with '$2'"
  [ "$status" -eq 1 ] || fail "$1 exited with $status, and not 1"
  [ ! -s printed ] || fail "$1 carried on, and printed '$(cat printed)'"
  grep -qF "$2" logged || fail "$1 logged '$(cat logged)', and not '$2'"
}

check example1 "Hi"

# Whatever the file holds, and whatever the reason, a refusal is a failure and writes no file.
awk '
  { print }
  /^fn main/ {
    print "  claim if Bus.restore failed _ { fails }"
    print "  claim before io.save(_, _) { not Bus.restore failed _ }"
    print "  claim never uses files except [files.read, io.save]"
  }
' example2.stet > with_claims.stet
stet prove with_claims.stet main

sed 's/u8(0)/u8(1)/' example2.stet > other_cartridge.stet
check example2 "Run 1"
check example2 "Run 2"
check example2 "Run 3"
check_refusal other_cartridge "the save was made with another cartridge"
check example2 "Run 4"

printf "not a save" > machine.save
check_refusal example2 "the bytes aren't a whole, undamaged save"
rm machine.save
check example2 "Run 1"

check example3 "40"
check example4 "a device refused its part of the save"
check example5 "8000: 48 69 00 FF -- -- -- --"
