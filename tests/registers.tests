import ./helpers { Access, made_up_cartridge, recording_bus }

test "accesses reach their own device once each, in order, even if they repeat" {
  var bus = recording_bus([])
  bus.write(0x7201, 'a')
  bus.write(0x7201, 'a')
  expect bus.read(0x7101) == 0
  expect bus.read(0x7101) == 1
  expect bus.read(0x72ff) == 2
  bus.write(0x7100, 9)
  expect bus.keypad.log == [:read(1), :read(1), :write(0, 9)]
  expect bus.display.log == [:write(1, 'a'), :write(1, 'a'), :read(0xff)]
}

test "of all addresses, only a device's own reach it" {
  var bus = recording_bus(made_up_cartridge(0x4000))
  for address in 0..=0xffff {
    _ = bus.read(u16(address))
    bus.write(u16(address), u8(address / 256))
  }

  var keypad = List<Access>(), display = List<Access>()
  for register in 0..256 {
    keypad.append([:read(u8(register)), :write(u8(register), 0x71)])
    display.append([:read(u8(register)), :write(u8(register), 0x72)])
  }

  expect bus.keypad.log == keypad
  expect bus.display.log == display
}
