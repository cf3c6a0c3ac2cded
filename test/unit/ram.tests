import /test/support/buses { Constructor, select_bank }
import ./helpers { made_up_cartridge, recording_bus }

test "RAM starts as zeros" {
  var bus = recording_bus([])
  for address in 0..0x6000 { expect bus.read(u16(address)) == 0 }
}

test "a byte written through any mirror reads back through every mirror" {
  var bus = recording_bus([])
  for address in 0..0x6000 {
    // This is never 0, and differs from what the other mirrors wrote to the same cell.
    value = u8(address % 251 + 1)
    bus.write(u16(address), value)
    for mirror in [0x0000, 0x2000, 0x4000] {
      expect bus.read(u16(mirror + address % 0x2000)) == value
    }
  }
}

test "a write changes no other byte of RAM" {
  written = each(0x0000, 0x0fff, 0x1000, 0x1fff, 0x2000, 0x5fff)
  var bus = recording_bus([])
  bus.write(u16(written), 7)
  for address in 0..0x2000 {
    expect bus.read(u16(address)) == if address == written % 0x2000 { 7 } else { 0 }
  }
}

test "unmapped addresses read as FF, and ignore writes" {
  var bus = recording_bus([])
  for address in 0x6000..0x8000 {
    if address is 0x7000..=0x7001 | 0x7100..=0x72ff { continue }
    bus.write(u16(address), 7)
    expect bus.read(u16(address)) == 0xff
  }

  for address in 0..0x2000 { expect bus.read(u16(address)) == 0 }
}

test "RAM survives bank switches, and accesses to every other address" {
  var bus = recording_bus(made_up_cartridge(0x4_0000), each(Constructor.all))
  for address in 0..0x2000 { bus.write(u16(address), u8(address % 241 + 1)) }
  for bank in [0, 1, 15, 16, 0xffff] {
    select_bank(edit bus, bank)
    for address in 0x6000..=0xffff {
      _ = bus.read(u16(address))
      if address is not 0x7000..=0x7001 { bus.write(u16(address), 0) }
    }

    for address in 0..0x6000 { expect bus.read(u16(address)) == address % 0x2000 % 241 + 1 }
  }
}
