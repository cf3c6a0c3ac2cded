// Looks at a bus as a debugger would.
import phrasebus { Device }
import /test/support/buses { Constructor }
import ./helpers { each_bus, megabyte, recording_bus }

test "a look shows RAM through every mirror, even a stored FF" {
  var bus = each_bus(megabyte)
  bus.write(0x0010, 0x5a)
  bus.write(0x5fff, 0xff)
  for address in [0x0010, 0x2010, 0x4010] { expect bus.look(u16(address)) == 0x5a }
  expect bus.look(0x1fff) == 0xff and bus.look(0x0011) == 0
}

test "a look gives none at an unmapped address, which still reads as FF" {
  var bus = each_bus(megabyte)
  for address in 0x6000..0x8000 {
    if address is 0x7000..=0x7001 | 0x7100..=0x72ff { continue }
    expect bus.look(u16(address)) is none
    expect bus.read(u16(address)) == 0xff
  }
}

test "with no bank named, a look shows the selected bank and its number" {
  var bus = each_bus(megabyte)
  bus.write(0x7000, 2)
  expect bus.look(0x8000) == 0x8a
  expect bus.look(0xc001) == 1 and bus.look(0xffff) == 0x44
  expect bus.look(0x7000) == 2 and bus.look(0x7001) == 0
}

test "naming a bank only changes what the switchable window shows, and leaves the bus alone" {
  var bus = each_bus(megabyte)
  bus.write(0x0010, 0x5a)
  bus.write(0x7000, 2)
  save = bus.save()
  expect bus.look(0x8000, bank: 0x3f) == 0x50 and bus.look(0xbfff, bank: 0x3f) == 0x94
  expect bus.look(0xc001, bank: 0x3f) == 1 and bus.look(0x0010, bank: 0x3f) == 0x5a
  expect bus.look(0x7000, bank: 0x3f) == 2 and bus.look(0x7001, bank: 0xffff) == 0
  expect bus.look(0x8000, bank: 0x40) is none and bus.look(0x8000, bank: 0xffff) is none
  expect bus.read(0x8000) == 0x8a
  expect bus.save() == save
}

test "a look tells a cartridge's FF from what lies beyond its end" {
  var bus = each_bus(List.filled(0x4001, u8(0xff)))
  bus.write(0x7000, 1)
  expect bus.look(0x8000) == 0xff and bus.look(0xffff) == 0xff
  expect bus.look(0x8001) is none and bus.look(0xbfff) is none
  expect bus.look(0x8001, bank: 0) == 0xff
}

test "a look finds the end of a tiny or empty cartridge in both windows" {
  tiny = each_bus([0x11, 0x22, 0x33])
  expect tiny.look(0x8002) == 0x33 and tiny.look(0xc002) == 0x33
  expect tiny.look(0x8003) is none and tiny.look(0xc003) is none

  empty = each_bus([])
  expect empty.look(0x8000) is none and empty.look(0xc000) is none
  expect empty.look(0x0000) == 0
}

test "a look shows what a restore put back" {
  var bus = each_bus(megabyte)
  bus.write(0x0010, 0x5a)
  bus.write(0x7000, 0x3f)
  save = bus.save()
  bus.write(0x0010, 0)
  bus.write(0x7000, 0x40)
  expect bus.look(0x8000) is none
  bus.restore(save)
  expect bus.look(0x8000) == 0x50 and bus.look(0x4010) == 0x5a
}

// From 256 KiB up, `from_list` keeps the cartridge's last 16 KiB apart.
test "naming each bank shows the whole cartridge, and then none" {
  cartridge = megabyte[..each(0x3_ffff, 0x4_0000, 0x4_0001, 0x4_2001)]
  bus = each_bus(cartridge)
  for at in 0..18 * 0x4000 {
    expect bus.look(u16(0x8000 + at % 0x4000), bank: u16(at / 0x4000)) == cartridge.get(at)
  }
}

test "a look shows the supplied devices, and neither takes a key nor moves the cursor" {
  var bus = each_bus(megabyte)
  expect bus.look(0x7100) == 0 and bus.look(0x7101) == 0
  bus.keypad.press('h')
  bus.keypad.press('i')
  bus.write(0x7200, 63)
  bus.write(0x7201, 0xff)
  bus.write(0x7200, 63)

  save = bus.save()
  for address in 0..=0xffff { _ = bus.look(u16(address)) }
  expect bus.save() == save

  shown: List<(u16, u8)> = [(0x7100, 2), (0x7101, 'h'), (0x7101, 'i'), (0x7200, 63), (0x7201, 0xff)]
  for (address, byte) in shown {
    expect bus.look(address) == byte and bus.look(address, bank: 0x40) == byte
    expect bus.read(address) == byte
  }
}

test "a look gives none at the supplied devices' registers that hold nothing" {
  bus = each_bus([])
  for register in 2..256 {
    expect bus.look(u16(0x7100 + register)) is none and bus.look(u16(0x7200 + register)) is none
  }
}

test "a device that offers nothing shows as none, and sees no access" {
  bus = recording_bus(megabyte, each(Constructor.all))
  for address in 0x7100..=0x72ff { expect bus.look(u16(address)) is none }
  expect bus.keypad.log.is_empty() and bus.display.log.is_empty()
}

// A user's device that shows its registers. It can't be copied or saved, and its own `look` mustn't
// clash with a name of Device's.
unique type Dial { setting: u8 }

fn Dial.look(self, register: u8) -> u8 { @setting +% register }

Dial is Device {
  fn read(edit self, register: u8) -> u8 { @look(register) }

  fn write(edit self, _register: u8, value: u8) { @setting = value }

  fn look_at_register(self, register: u8) -> u8? { @look(register) }
}

test "a look shows what my own devices offer" {
  bus = each(Constructor.all).make_bus([], Dial { setting: 0 }, Dial { setting: 5 })
  expect bus.look(0x7100) == 0 and bus.look(0x71ff) == 0xff
  expect bus.look(0x7200) == 5 and bus.look(0x72ff) == 4
}
