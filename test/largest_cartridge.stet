// Reads every byte of the largest cartridge through the bus, looks at both ends of each bank, and
// checks that one more byte is refused.
import phrasebus { Bus }
import phrasebus/display { Display }
import phrasebus/keypad { Keypad }
import /test/support/buses { Constructor, Phrasebook, new_bus, select_bank }
import /test/support/cartridges { zeros_ending_in }

const gibibyte = 1 << 30
const too_large = "the cartridge has 1073741825 bytes, but bank numbers only reach 1073741824"

// Every four bytes hold their own position, so no two pages are alike.
fn made_up_cartridge(size: Size) -> List<u8> {
  var cartridge = List.filled(size, u8(0))
  for at in 0..size - 3 by 4 { cartridge.store_le32(at, u32(at)) }
  cartridge
}

fn is_refused(take cartridge: List<u8>) -> Bool {
  size = cartridge.size
  _ = Bus.new(cartridge, Keypad.new(), Display.new()) catch copying {
    _ = Bus.from_list(cartridge, Keypad.new(), Display.new()) catch reusing {
      return [copying, reusing].all(refusal => refusal.size == size and "{refusal}" == too_large)
    }

    return false
  }

  false
}

fn shows_every_byte(take bus: Phrasebook, bytes: [u8]) -> Bool {
  for bank in 0..0x1_0000 {
    select_bank(edit bus, bank)
    for offset in 0..0x4000 {
      if bus.read(u16(0x8000 + offset)) != bytes[bank * 0x4000 + offset] {
        Log.line("byte {offset} of bank {bank} is wrong")
        return false
      }
    }
  }

  true
}

fn looks_show_every_bank(bus: Phrasebook, bytes: [u8]) -> Bool {
  for bank in 0..0x1_0000 {
    for offset in [0, 1, 2, 3, 0x3ffc, 0x3ffd, 0x3ffe, 0x3fff] {
      if bus.look(u16(0x8000 + offset), bank: u16(bank)) != bytes[bank * 0x4000 + offset] {
        Log.line("a look at byte {offset} of bank {bank} is wrong")
        return false
      }
    }
  }

  true
}

fn finds_lone_last_byte(constructor: Constructor) -> Bool {
  bus = new_bus(zeros_ending_in(0x42, gibibyte), constructor)
  bus.look(0xbfff, bank: 0xffff) == 0x42 and bus.look(0xbfff) == 0
}

fn main() -> u8 {
  if not is_refused(List.filled(gibibyte + 1, u8(0))) {
    Log.line("a cartridge of more than 1 GiB wasn't refused, or not in the right words")
    return 1
  }

  if not Constructor.all.all(finds_lone_last_byte) {
    Log.line("a look at BFFF gave the wrong bank's last byte")
    return 1
  }

  bytes = made_up_cartridge(gibibyte)
  for constructor in Constructor.all {
    bus = new_bus(bytes, constructor)
    if not looks_show_every_bank(bus, bytes) or not shows_every_byte(bus, bytes) { return 1 }
  }

  0
}
