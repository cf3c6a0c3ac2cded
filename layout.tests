import codec
import /test/support/cartridges { seal }
import ./fingerprint { Fingerprint }

const sample_ram: List<u8> = List.filled_by(0x2000, at => u8(at % 251))

type Version = u8 where 1 <= it <= 2

fn sample(version: Version, keypad: [u8], display: [u8]) -> Contents {
  cartridge = Fingerprint.of_cartridge("123456789")
  Contents {
    cartridge: if version == 1 {
      :version_1(SizeAndChecksum { size: cartridge.size, checksum: cartridge.checksum })
    } else {
      :version_2(cartridge)
    },
    state: State { bank: 0x1234, ram: sample_ram, keypad, display },
  }
}

// `encode` only writes version 2, so this writes version 1 by hand.
fn save_of(contents: Contents) -> List<u8> {
  state = contents.state
  match contents.cartridge {
    :version_2(cartridge) => encode(cartridge, state)
    :version_1(cartridge) => {
      var save = concat(["PHRSBUS", [1]])
      for size in [state.keypad.size, state.display.size] { save.put_le64(u64(size)) }
      save.put_le64(cartridge.size)
      save.put_le64(cartridge.checksum)
      save.put_le16(state.bank)
      save.extend(concat([state.ram, state.keypad, state.display, [0; 8]]))
      seal(edit save)
      save
    }
  }
}

// The checksums came from another program. If this fails, people's files no longer open.
test "each version is laid out as README.md says" {
  (version, ending) =
    each((u8(1), "c23e454534eb51b6"), (u8(2), "83aee640db41b88c" + "533723ce1455561a"))
  save = save_of(sample(version, "ab", "xyz"))
  expect save[..8] == "PHRSBUS".bytes + [version]
  expect codec.hex(save[8..24]) == "0200000000000000" + "0300000000000000"
  expect codec.hex(save[24..42]) == "0900000000000000" + "fa3919dfbbc95d99" + "3412"
  expect save[42..8234] == sample_ram
  expect save[8234..8239] == "abxyz".bytes
  expect codec.hex(save[8239..]) == ending
  expect decode(save) == sample(version, "ab", "xyz")
}

test "a save decodes to what was encoded" (version: Version, keypad: [u8], display: [u8]) {
  expect decode(save_of(sample(version, keypad, display))) == sample(version, keypad, display)
}

test "a device's part can be empty, or longer than sixteen bits can count" {
  version = each(u8(1), 2)
  keypad = List.filled(each(0, 0x1_0001), u8(1))
  display = List.filled(each(0, 0x1_0002), u8(2))
  expect decode(save_of(sample(version, keypad, display))) == sample(version, keypad, display)
}

test "another mark or version is refused, even with the right checksum" {
  var save = save_of(sample(each(1, 2), "ab", "xyz"))
  save[each(0..8)] ^= each(u8(1), 3, 0xff)
  seal(edit save)
  expect decode(save) is none
}

test "an unknown version is refused at either version's length, even with the right checksum" {
  var save = save_of(sample(each(1, 2), "ab", "xyz"))
  save[7] = each(u8(0), 3, 0xff)
  seal(edit save)
  expect decode(save) is none
}

test "a save of the wrong length is refused, even with the right checksum" {
  var save = save_of(sample(each(1, 2), "ab", "xyz"))
  size = save.size + each(-8, -6, -5, -1, 1, 8)
  if size < save.size { save.truncate(size) } else { save.grow_to(size, 0) }
  seal(edit save)
  expect decode(save) is none
}

test "sizes that only add up by wrapping around are refused" {
  var save = save_of(sample(each(1, 2), "ab", "xyz"))
  keypad_size = each(u64(6), 1 << 56, 1 << 63, u64.max_value())
  save.store_le64(8, keypad_size)
  save.store_le64(16, 5 -% keypad_size)
  seal(edit save)
  expect decode(save) is none
}
