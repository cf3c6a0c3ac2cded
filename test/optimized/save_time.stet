// Times 10,000 saves and 10,000 restores, with a cartridge of 1 MiB and one of 1 GiB.
import /test/support/buses { Constructor, Phrasebook, new_bus, select_bank }
import /test/support/cartridges { zeros_ending_in }

const repeats = 10_000
const time_limit = 1s

fn time_to_rewind(edit bus: Phrasebook) -> Duration {
  start = Clock.monotonic()
  for frame in 0..repeats {
    bus.write(0x0000, u8.wrap(frame))
    latest = bus.save()
    bus.write(0x0000, u8.wrap(frame + 1))
    bus.restore(latest)
    if bus.read(0x0000) != u8.wrap(frame) { panic("RAM wasn't restored") }
  }

  Clock.monotonic() - start
}

pub fn run() {
  for size in [1 << 20, 1 << 30] {
    for constructor in Constructor.all {
      var bus = new_bus(zeros_ending_in(0x42, size), constructor)
      select_bank(edit bus, size / 0x4000 - 1)
      elapsed = time_to_rewind(edit bus)
      Console.print("{size >> 20} MiB, by Bus.{constructor.name}: rewound in {elapsed.ms()} ms")
      if elapsed >= time_limit { panic("saving and restoring took too long") }
    }
  }
}
