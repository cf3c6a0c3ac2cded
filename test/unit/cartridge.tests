import phrasebus { Bus }
import /test/support/buses { Constructor, select_bank }
import ./helpers { Recorder, RecordingBus, made_up_cartridge, megabyte, recording_bus }

fn read_window(edit bus: RecordingBus, start: Int) -> List<u8> {
  List.filled_by(0x4000, offset => bus.read(u16(start + offset)))
}

test "at power-on, both windows show bank 0" {
  cartridge = made_up_cartridge(0x8000)
  var bus = recording_bus(cartridge)
  expect bus.bank == 0
  expect read_window(edit bus, 0x8000) == cartridge[..0x4000]
  expect read_window(edit bus, 0xc000) == cartridge[..0x4000]
}

test "every byte of a megabyte cartridge is in its bank" {
  var bus = recording_bus(megabyte, each(Constructor.all))
  for bank in 0..64 {
    select_bank(edit bus, bank)
    expect read_window(edit bus, 0x8000) == megabyte[bank * 0x4000..(bank + 1) * 0x4000]
  }

  expect read_window(edit bus, 0xc000) == megabyte[..0x4000]
}

test "a cartridge of any size reads as itself, and then as FF" {
  size = each(0, 1, 0x0fff, 0x1000, 0x1001, 0x3fff, 0x4000, 0x4001, 0x7fff)
  var expected = made_up_cartridge(size)
  var bus = recording_bus(expected)
  expected.grow_to(0xc000, 0xff)
  for bank in 0..3 {
    select_bank(edit bus, bank)
    expect read_window(edit bus, 0x8000) == expected[bank * 0x4000..(bank + 1) * 0x4000]
  }

  expect read_window(edit bus, 0xc000) == expected[..0x4000]
}

// From 256 KiB up, the list is reused, and the cartridge's last 16 KiB are kept apart.
test "a cartridge that's handed over reads as itself and then as FF, and leaves RAM all zeros" {
  size = each(0, 1, 0x2000, 0x3_ffff, 0x4_0000, 0x4_0001, 0x4_1fff, 0x4_2000, 0x4_2001)
  var expected = made_up_cartridge(size)
  var bus = recording_bus(expected, :from_list)
  for address in 0..0x6000 { expect bus.read(u16(address)) == 0 }
  for address in 0..0x7000 { bus.write(u16(address), 0xfe) }

  expected.grow_to(18 * 0x4000, 0xff)
  for bank in 0..18 {
    select_bank(edit bus, bank)
    expect read_window(edit bus, 0x8000) == expected[bank * 0x4000..(bank + 1) * 0x4000]
    expect bus.read(0x6000) == 0xff and bus.read(0x7fff) == 0xff
  }

  expect read_window(edit bus, 0xc000) == expected[..0x4000]
}

test "Bus.new takes text and arrays as well as lists" {
  text: Text = "hi"
  var from_text = Bus.new(text, Recorder {}, Recorder {})
  var from_array = Bus.new([u8(7); 2], Recorder {}, Recorder {})
  expect from_text.read(0xc001) == 'i' and from_array.read(0xc001) == 7
}

test "a bank that the cartridge lacks reads as FF, and doesn't wrap around" {
  var bus = recording_bus(made_up_cartridge(0x8000))
  for bank in 2..=0xffff {
    select_bank(edit bus, bank)
    expect bus.read(0x8000) == 0xff and bus.read(0xbfff) == 0xff
  }

  select_bank(edit bus, 0)
  expect bus.read(0x8001) == 1
}

test "each half of the bank number takes effect at once, keeps the other, and reads back" {
  cartridge = made_up_cartridge(259 * 0x4000)
  var bus = recording_bus(cartridge)
  steps: List<(u16, u8, Int)> = [(0x7000, 2, 2), (0x7001, 1, 258), (0x7000, 1, 257), (0x7001, 0, 1)]
  for (register, value, bank) in steps {
    bus.write(register, value)
    expect bus.bank == bank
    expect bus.read(0x8000) == cartridge[bank * 0x4000]
    expect bus.read(0x7000) == bank % 256 and bus.read(0x7001) == bank / 256
  }
}

test "writing to every address, under any bank, leaves the cartridge as it was" {
  cartridge = made_up_cartridge(0x8000)
  var bus = recording_bus(cartridge)
  select_bank(edit bus, each(0, 1, 2))
  for address in 0..=0xffff {
    if address is not 0x7000..=0x7001 { bus.write(u16(address), 0xfe) }
  }

  for bank in 0..2 {
    select_bank(edit bus, bank)
    expect read_window(edit bus, 0x8000) == cartridge[bank * 0x4000..(bank + 1) * 0x4000]
  }

  expect read_window(edit bus, 0xc000) == cartridge[..0x4000]
  expect bus.read(0x6000) == 0xff
}

test "a write to a window doesn't land in RAM or switch banks" {
  var bus = recording_bus(made_up_cartridge(0x4000))
  for address in 0x8000..=0xffff { bus.write(u16(address), 1) }
  expect bus.bank == 0
  for address in 0..0x2000 { expect bus.read(u16(address)) == 0 }
}
