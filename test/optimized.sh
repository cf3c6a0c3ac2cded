#!/bin/sh
# Runs the tests in test/optimized/ in an optimized native build, which their time limits are for.
# As scripts of their own they wouldn't be optimized, and would take up to seventy times as long.
set -eu

# The main is written here, since stet reports one in a subfolder of test/ as a script that never
# ran.
mkdir -p tmp/optimized
cat > tmp/optimized/main.stet <<END
import /test/optimized/large_cartridge_saves
import /test/optimized/new_bus_time
import /test/optimized/save_time

fn main() {
  save_time.run()
  new_bus_time.run()
  large_cartridge_saves.run()
}
END

stet build tmp/optimized/main.stet -o tmp/optimized/main
tmp/optimized/main
