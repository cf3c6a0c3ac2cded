import phrasebus/display { Display }
import phrasebus/keypad { Keypad }
import /test/support/buses { Constructor }
import ./helpers { Access, made_up_cartridge, recording_bus }

test "accesses reach their own device once each, in order, even if they repeat" {
  var bus = recording_bus([])
  bus.write(0x7201, 'a')
  bus.write(0x7201, 'a')
  expect bus.read(0x7101) == 0
  expect bus.read(0x7101) == 1
  expect bus.read(0x72ff) == 2
  bus.write(0x7100, 9)
  expect bus.keypad.log == [:read(1), :read(1), :write(0, 9)]
  expect bus.display.log == [:write(1, 'a'), :write(1, 'a'), :read(0xff)]
}

test "of all addresses, only a device's own reach it" {
  var bus = recording_bus(made_up_cartridge(0x4000))
  for address in 0..=0xffff {
    _ = bus.read(u16(address))
    bus.write(u16(address), u8(address / 256))
  }

  var keypad = List<Access>(), display = List<Access>()
  for register in 0..256 {
    keypad.append([:read(u8(register)), :write(u8(register), 0x71)])
    display.append([:read(u8(register)), :write(u8(register), 0x72)])
  }

  expect bus.keypad.log == keypad
  expect bus.display.log == display
}

// `from_list` has one path for a small cartridge, and another for a large one.
test "a new bus keeps the keys and the text that its devices already had" {
  var pad = Keypad.new(), screen = Display.new()
  pad.press('h')
  pad.press('i')
  screen.write(1, '>')
  cartridge = made_up_cartridge(each(0x4000, 0x4_0000))
  var bus = each(Constructor.all).make_bus(cartridge, pad, screen)
  expect bus.read(0x7100) == 2
  for _ in 0..2 { bus.write(0x7201, bus.read(0x7101)) }
  expect bus.display.line(0).trim_end() == ">hi"
}
