// Presses keys as an emulator does, and reads them back through the bus.
import phrasebus/keypad { Full }
import /test/support/buses { Phrasebook, new_bus }
import ./helpers { press_all }

const sixteen_keys: List<u8> = List.filled_by(16, at => u8(at + 1))

fn read_keys(edit bus: Phrasebook, count: Size) -> List<u8> {
  List.filled_by(count, _ => bus.read(0x7101))
}

test "pressing 0 succeeds, and leaves no key waiting" {
  var bus = new_bus([])
  press_all(edit bus, [0])
  expect bus.read(0x7100) == 0
  expect bus.read(0x7101) == 0
}

test "the keys on either side of a 0 are kept" {
  var bus = new_bus([])
  press_all(edit bus, [0x61, 0, 0x62])
  expect bus.read(0x7100) == 2
  expect read_keys(edit bus, 3) == [0x61, 0x62, 0]
}

test "a 0 takes none of the 16 places" {
  var bus = new_bus([])
  press_all(edit bus, [0; 20])
  press_all(edit bus, sixteen_keys)
  expect bus.read(0x7100) == 16
  expect read_keys(edit bus, 17) == sixteen_keys + [0]
}

test "a full keypad ignores a 0, and still refuses a key" {
  var bus = new_bus([])
  press_all(edit bus, sixteen_keys)
  press_all(edit bus, [0])
  expect bus.keypad.press(0xff) fails Full {}
  expect bus.read(0x7100) == 16
  expect read_keys(edit bus, 17) == sixteen_keys + [0]
}

test "a 0 doesn't take the place that a read has freed" {
  var bus = new_bus([])
  press_all(edit bus, sixteen_keys)
  expect bus.read(0x7101) == 1
  press_all(edit bus, [0, 0xff])
  expect bus.read(0x7100) == 16
  expect read_keys(edit bus, 17) == sixteen_keys[1..] + [0xff, 0]
}

test "a caller can test its bytes with KeyCode.of, and press those that are keys" {
  var bus = new_bus([]), refused = List<u8>()
  bytes: List<u8> = [0x61, 0, 0xff]
  for byte in bytes {
    if keypad.KeyCode.of(byte) is some(key) { bus.keypad.press(key) } else { refused.push(byte) }
  }

  expect refused == [0]
  expect bus.read(0x7100) == 2
  expect read_keys(edit bus, 2) == [0x61, 0xff]
}

test "a 17th key's failure says how many are waiting" {
  var bus = new_bus([])
  press_all(edit bus, sixteen_keys)
  bus.keypad.press(17) catch full {
    expect "{full}" == "the keypad already has 16 keys waiting"
    return
  }

  panic("the key was taken")
}
