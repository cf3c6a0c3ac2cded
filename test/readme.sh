#!/bin/sh
# Runs README.md's examples as it says to, each as the main.stet of a new project. The one that
# saves runs several times, to meet what an earlier run saved.
set -eu

package=$PWD
work=$(mktemp -d)
trap 'rm -rf "$work"' EXIT
cd "$work"

awk '
  /^```stet/ { file = "example" ++count ".stet"; next }
  /^```/ { file = "" }
  file { print > file }
' "$package/README.md"

stet new emulator tool empty
cd emulator
stet add "$package" local/phrasebus

fail() { echo "$1" >&2; exit 1; }

# Takes an example's name, and what it should print.
check() {
  cp "../$1.stet" src/main.stet
  stet run > printed || fail "$1 failed"
  printed=$(sed 's/ *$//' printed)
  [ "$printed" = "$2" ] || fail "$1 printed '$printed', and not '$2'"
}

# Takes an example's name, and the reason that it should give for refusing machine.save.
check_refusal() {
  cp "../$1.stet" src/main.stet
  cp machine.save before
  status=0
  stet run > printed 2> logged || status=$?
  cmp -s before machine.save || fail "$1 changed a file that it should refuse with '$2'"
  [ "$status" -eq 1 ] || fail "$1 exited with $status, and not 1"
  [ ! -s printed ] || fail "$1 carried on, and printed '$(cat printed)'"
  grep -qF "$2" logged || fail "$1 logged '$(cat logged)', and not '$2'"
}

check example1 "Hi"
check example3 "8000: 48 69 00 FF -- -- -- --"
check example4 "40
a device refused its part of the save"

# Only the example that saves needs this line.
limit="may edit machine.save"
grep -qF "\`$limit\`" "$package/README.md" || fail "README.md doesn't give the line '$limit'"
awk -v limit="$limit" '{ print } /^limits src/ { print "  " limit }' package.stet > with_limit
mv with_limit package.stet

# Whatever the file holds, and whatever the reason, a refusal is a failure and writes no file.
awk '
  { print }
  /^fn main/ {
    print "  claim if Bus.restore failed _ { fails }"
    print "  claim before io.save(_, _) { not Bus.restore failed _ }"
    print "  claim never uses files except [files.read, io.save]"
  }
' ../example2.stet > src/main.stet
stet prove src/main.stet main

sed 's/u8(0)/u8(1)/' ../example2.stet > ../other_cartridge.stet
check example2 "Run 1"
check example2 "Run 2"
check example2 "Run 3"
check_refusal other_cartridge "the save was made with another cartridge"
check example2 "Run 4"

printf "not a save" > machine.save
check_refusal example2 "the bytes aren't a whole, undamaged save"
rm machine.save
check example2 "Run 1"
