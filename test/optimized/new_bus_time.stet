// Times making a bus, with a cartridge of 1 MiB and one of 1 GiB.
import /test/support/buses { Constructor, new_bus }
import /test/support/cartridges { block }

const time_limit = 1s

// Filling the cartridge isn't timed.
fn time_to_make(constructor: Constructor, size: Size) -> Duration {
  cartridge = block("Bonjour", size, filler: 0xff)
  start = Clock.monotonic()
  var bus = new_bus(cartridge, constructor)
  elapsed = Clock.monotonic() - start

  // A save uses all that was timed, so the optimizer can't leave any of it out.
  bus.restore(bus.save())
  elapsed
}

pub fn run() {
  for size in [1 << 20, 1 << 30] {
    for constructor in Constructor.all {
      // It takes the best of three, since a machine can be slow to hand out memory the first time.
      var best = 1h
      for _ in 0..3 { best = min(best, time_to_make(constructor, size)) }
      Console.print("{size >> 20} MiB, by Bus.{constructor.name}: made in {best.ms()} ms")
      if best >= time_limit { panic("making a bus took too long") }
    }
  }
}
