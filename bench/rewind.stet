// Times making a bus, and 10,000 saves and restores, with a cartridge of 1 MiB and one of 1 GiB.
// test/largest_save.sh builds and runs it.
import crc
import /test/support/buses { Constructor, Phrasebook, new_bus, select_bank }

const repeats = 10_000
const time_limit = 1s

fn zeros_ending_in(last_byte: u8, size: Size) -> List<u8> {
  var cartridge = List.filled(size, u8(0))
  cartridge[size - 1] = last_byte
  cartridge
}

fn check(holds: Bool, problem: Str) {
  if not holds { panic("{problem}") }
}

// The cartridge is a text, FFs, and then its own CRC-64. Filling it isn't timed.
fn timed_bus(constructor: Constructor, size: Size, text: Str) -> (Phrasebook, Duration) {
  var cartridge = List.filled(size, u8(0xff))
  cartridge[..text.size].copy_from(text)
  cartridge.store_le64(size - 8, crc.crc64(0, cartridge[..size - 8]))
  start = Clock.monotonic()
  bus = new_bus(cartridge, constructor)
  (bus, Clock.monotonic() - start)
}

// It takes the best of three, since a machine can be slow to hand out memory the first time.
fn change_language(constructor: Constructor, size: Size) {
  var saves = List<List<u8>>(), best = 1h
  for text in ["Bonjour", "Guten Morgen", "Hola"] {
    (bus, elapsed) = timed_bus(constructor, size, text)
    best = min(best, elapsed)
    saves.push(bus.save())
    if saves.size > 1 {
      check(is_for_other_cartridge(bus, saves[0]), "the French save was taken")
    }
  }

  Console.print("{size >> 20} MiB, by Bus.{constructor.name}: made in {best.ms()} ms")
  check(best < time_limit, "making a bus took too long")
}

// Returns a save that has the last bank selected.
fn save_and_restore(constructor: Constructor, size: Size) -> List<u8> {
  var bus = new_bus(zeros_ending_in(0x42, size), constructor)
  select_bank(edit bus, size / 0x4000 - 1)
  save = bus.save()
  check(save.size <= 8400, "the save is too large")
  bus.write(if bus.bank > 0xff { 0x7001 } else { 0x7000 }, 0)
  check(bus.read(0xbfff) == 0, "the bank wasn't switched")
  bus.restore(save)
  check(bus.read(0xbfff) == 0x42, "the bank wasn't restored")

  start = Clock.monotonic()
  for frame in 0..repeats {
    bus.write(0x0000, u8.wrap(frame))
    latest = bus.save()
    bus.write(0x0000, u8.wrap(frame + 1))
    bus.restore(latest)
    check(bus.read(0x0000) == u8.wrap(frame), "RAM wasn't restored")
  }

  elapsed = Clock.monotonic() - start
  Console.print("{size >> 20} MiB, by Bus.{constructor.name}: {elapsed.ms()} ms")
  check(elapsed < time_limit, "saving and restoring took too long")
  save
}

fn is_for_other_cartridge(take bus: Phrasebook, save: [u8]) -> Bool {
  bus.restore(save) catch reason { return reason == :other_cartridge }
  false
}

fn main() {
  for size in [1 << 20, 1 << 30] {
    save = save_and_restore(:new, size)
    check(save_and_restore(:from_list, size) == save, "the two kinds of bus gave different saves")
    other = new_bus(zeros_ending_in(0x43, size), :from_list)
    check(is_for_other_cartridge(other, save), "another last byte wasn't noticed")
    for constructor in Constructor.all { change_language(constructor, size) }
  }
}
