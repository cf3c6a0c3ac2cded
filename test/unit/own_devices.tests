// Saves and restores a bus that has a user's own devices.
import phrasebus { Bus, Device, Savable }
import phrasebus/display { Display }
import phrasebus/keypad { Keypad }
import ./helpers { made_up_cartridge, megabyte }

// Holds the last byte that was written to it. Its counts aren't saved, and it won't take back FF.
// It's `unique`, since a device shouldn't have to be copied to take part.
unique type Latch { byte: u8 = 0, reads: Int = 0, writes: Int = 0 }

Latch is Device {
  fn read(edit self, _register: u8) -> u8 {
    @reads += 1
    @byte
  }

  fn write(edit self, _register: u8, value: u8) {
    @writes += 1
    @byte = value
  }
}

Latch is Savable {
  fn save(self) -> List<u8> { [@byte] }

  fn decode(self, bytes: [u8]) -> u8? {
    if bytes is [byte] and byte != 0xff { byte } else { none }
  }

  fn restore(edit self, take byte: u8) { @byte = byte }
}

test "if my display refuses, the keypad and RAM stay as they were, and it sees no access" {
  var bus = Bus.new(megabyte, Keypad.new(), Latch {})
  bus.write(0x7200, 7)
  good = bus.save()
  bus.write(0x7200, 0xff)
  bus.keypad.press(0x61)
  bus.write(0x0000, 1)
  bad = bus.save()

  bus.restore(good)
  bus.keypad.press(0x62)
  expect bus.restore(bad) fails :device_refused
  expect bus.display.writes == 2 and bus.display.reads == 0
  expect bus.read(0x7200) == 7 and bus.read(0x0000) == 0
  expect bus.read(0x7100) == 1 and bus.read(0x7101) == 0x62
}

test "if my keypad refuses, the display and the bank stay as they were" {
  var bus = Bus.new([], Latch { byte: 0xff }, Display.new())
  bad = bus.save()
  bus.write(0x7100, 7)
  bus.write(0x7201, 'a')
  bus.write(0x7000, 3)
  expect bus.restore(bad) fails :device_refused
  expect bus.keypad.byte == 7 and bus.display.line(0).trim_end() == "a" and bus.bank == 3
}

test "my keypad isn't changed if the other device then refuses" {
  bad = Bus.new([], Latch { byte: 1 }, Latch { byte: 0xff }).save()
  var bus = Bus.new([], Latch { byte: 2 }, Latch { byte: 3 })
  expect bus.restore(bad) fails :device_refused
  expect bus.keypad.byte == 2 and bus.display.byte == 3
}

test "my keypad can take over the supplied one's part" {
  var supplied = Bus.new([], Keypad.new(), Display.new())
  var bus = Bus.new([], Latch {}, Display.new())
  supplied.keypad.press('A')
  bus.restore(supplied.save())
  expect bus.keypad.byte == 65
}

// Keeps every byte that's written to it.
type Tape { bytes: List<u8> = [] }

Tape is Device {
  fn read(edit self, _register: u8) -> u8 { @bytes.last() else 0 }

  fn write(edit self, _register: u8, value: u8) { @bytes.push(value) }
}

Tape is Savable {
  fn save(self) -> List<u8> { @bytes }

  fn decode(self, bytes: [u8]) -> Tape? { Tape { bytes } }

  fn restore(edit self, take state: Tape) { self = state }
}

test "each device gets back just its own bytes, however many it gave" {
  keys = made_up_cartridge(each(0, 1, 0x1_0001))
  screen = made_up_cartridge(each(0, 0x100, 0x2_0000)).reversed()
  var bus = Bus.new([], Tape { bytes: [9] }, Tape { bytes: [9] })
  bus.restore(Bus.new([], Tape { bytes: keys }, Tape { bytes: screen }).save())
  expect bus.keypad.bytes == keys and bus.display.bytes == screen
}

// It isn't Savable.
type Unplugged {}

Unplugged is Device {
  fn read(edit self, _register: u8) -> u8 { 0xee }

  fn write(edit self, _register: u8, _value: u8) {}
}

test "a device that doesn't take part still works beside one that does" {
  var bus = Bus.new([], Unplugged {}, Display.new())
  bus.write(0x7201, bus.read(0x7100))
  expect bus.display.cells[0] == 0xee
}
