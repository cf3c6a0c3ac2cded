// Counts the bytes that making a bus asks the heap for. A copy counts even if it's freed again.
import phrasebus { Bus }
import sim
import phrasebus/display { Display }
import phrasebus/keypad { Keypad }

// README.md promises about 16 KiB beyond the cartridge.
const max_overhead = 17 * 1024

test "Bus.from_list doesn't copy or grow a cartridge of 256 KiB or more" {
  size = each(0x4_0000, 0x4_0001, 1 << 20, 16 << 20)
  allocated = sim.bytes_allocated(() => {
    var bus = Bus.from_list(List.filled(size, u8(7)), Keypad.new(), Display.new())
    expect bus.read(0xc000) == 7
  })

  // The caller's own list accounts for `size`.
  expect size <= allocated <= size + max_overhead
}

test "Bus.from_list copies a smaller cartridge no more than once" {
  size = each(0, 0x8000, 0x3_ffff)
  allocated = sim.bytes_allocated(() => {
    _ = Bus.from_list(List.filled(size, u8(7)), Keypad.new(), Display.new())
  })

  expect size <= allocated <= 2 * size + max_overhead
}

test "Bus.new copies its cartridge once" {
  cartridge = List.filled(each(0, 0x8000, 1 << 20, 16 << 20), u8(7))
  allocated = sim.bytes_allocated(() => { _ = Bus.new(cartridge, Keypad.new(), Display.new()) })

  expect cartridge.size <= allocated <= cartridge.size + max_overhead
}
