// What the tests of saves share.
import codec
import phrasebus { RestoreError }
import /test/support/buses { Constructor, Phrasebook, new_bus }
import ./helpers { megabyte, press_all, read_all, write_all }

pub const mebibyte = 1 << 20
pub const french = "Bonjour"
pub const german = "Guten Morgen"

pub fn padded(bytes: [u8], size: Size, filler: u8 = 0) -> List<u8> {
  bytes + List.filled(size - bytes.size, filler)
}

pub fn ending(bytes: [u8]) -> Text { codec.hex(bytes.last_items(8)) }

pub fn expect_refusal(edit bus: Phrasebook, bytes: [u8], reason: RestoreError) {
  before = bus.save()
  bus.restore(bytes) catch e {
    expect e == reason
    expect bus.save() == before
    return
  }

  panic("the bytes were restored")
}

pub fn inverted(bytes: [u8], at: Int) -> List<u8> {
  var changed = copy bytes
  changed[at] = ~changed[at]
  changed
}

// Has something to save in RAM, the bank number and both devices.
pub fn bus_in_use(constructor: Constructor = :new) -> Phrasebook {
  var bus = new_bus(megabyte, constructor)
  write_all(edit bus, [(0x0010, 0x5a), (0x5fff, 0xa5), (0x7000, 0x3f)])
  write_all(edit bus, [(0x7201, 0x48), (0x7201, 0x69)])
  press_all(edit bus, [0x61, 0x62, 0x63])
  expect bus.read(0x7101) == 0x61
  bus
}

// Saves a byte of RAM and a key, which the next two functions look for.
pub fn make_save(cartridge: [u8], constructor: Constructor) -> List<u8> {
  var bus = new_bus(cartridge, constructor)
  bus.write(0x0010, 0x5a)
  bus.keypad.press(0x41)
  bus.save()
}

pub fn expect_restored(save: [u8], cartridge: [u8], constructor: Constructor) {
  var bus = new_bus(cartridge, constructor)
  bus.restore(save)
  expect read_all(edit bus, [0x4010, 0x7100, 0x7101]) == [0x5a, 1, 0x41]
}

pub fn expect_other_cartridge(save: [u8], cartridge: [u8], constructor: Constructor) {
  var bus = new_bus(cartridge, constructor)
  expect_refusal(edit bus, save, :other_cartridge)
  expect read_all(edit bus, [0x0010, 0x7100]) == [0, 0]
}

// What `make_save` gave in version 1, with the whole French block. People have files like this.
pub fn old_save() -> List<u8> {
  var save = concat(["PHRSBUS", [1]])
  for field in [u64(1), 65, mebibyte, 0xb66a_7365_4282_cac0] { save.put_le64(field) }
  save.put_le16(0)
  save.append(padded(padded([], 0x10) + [0x5a], 0x2000))
  save.extend(concat([[0x41], " ".repeat(64), [0]]))
  save.extend([0x7c, 0x38, 0x8d, 0x26, 0x31, 0x41, 0xe8, 0x03])
  save
}

// The save of a new bus with an empty cartridge.
pub fn blank_save() -> List<u8> { new_bus([]).save() }
