#!/bin/sh
# Runs README.md's examples. The second runs twice, so that it restores what an earlier run saved.
set -eu

rm -rf tmp/readme
mkdir -p tmp/readme
awk '
  /^```stet/ { file = "tmp/readme/example" ++count ".stet"; next }
  /^```/ { file = "" }
  file { sub("^import local/", "import "); print > file }
' README.md
cd tmp/readme

# Takes an example's number, and what it should print.
check() {
  printed=$(stet run "example$1.stet" | sed 's/ *$//')
  [ "$printed" = "$2" ] || { echo "example $1 printed '$printed', and not '$2'" >&2; exit 1; }
}

check 1 "Hi"
check 2 "Run 1"
check 2 "Run 2"
echo "not a save" > machine.save
check 2 "Run 1"
check 3 "40"
check 4 "8000: 48 69 00 FF -- -- -- --"
