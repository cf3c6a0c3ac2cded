// How a save is laid out as bytes, which README.md describes too. People keep their saves in files,
// so another layout needs another version, and the old ones have to keep opening.
import crc
import ./fingerprint { Fingerprint }
import ./phrasebus { ram_size }

must not panic

const mark: [u8; 7] = ['P', 'H', 'R', 'S', 'B', 'U', 'S']

// Where each field starts. The devices' parts follow RAM. Then version 2 has the cartridge's hash,
// which version 1 lacks, and a checksum of all that comes last.
const version_at = 7
const keypad_size_at = 8
const display_size_at = 16
const cartridge_size_at = 24
const cartridge_checksum_at = 32
const bank_at = 40
const ram_at = 42
const devices_at = ram_at + ram_size

const hash_size = 8
const checksum_size = 8

// The size of a save, less the devices' parts and any hash.
const fixed_size = devices_at + checksum_size

// What a restore puts back, which is the same in each version.
pub data State { bank: u16, ram: [u8], keypad: [u8], display: [u8] } where ram.size == ram_size

// What a save says about its cartridge, which is where the versions differ.
pub type CartridgeRecord = version_1(SizeAndChecksum) | version_2(Fingerprint)
pub data SizeAndChecksum { size: u64, checksum: u64 }

pub data Contents { cartridge: CartridgeRecord, state: State }

// Whether the save was made with this cartridge, as far as its version can tell.
pub fn CartridgeRecord.matches(self, cartridge: Fingerprint) -> Bool {
  match self {
    :version_1(saved) => saved.size == cartridge.size and saved.checksum == cartridge.checksum
    :version_2(saved) => saved == cartridge
  }
}

// Writes a save of version 2.
pub fn encode(cartridge: Fingerprint, state: State) -> List<u8> {
  claim is_whole(result) and holds(result, Contents { cartridge: :version_2(cartridge), state })

  var save = List<u8>()
  save.reserve_exact(fixed_size + state.keypad.size + state.display.size + hash_size)
  save.extend(mark)
  save.push(2)
  save.put_le64(u64(state.keypad.size))
  save.put_le64(u64(state.display.size))
  save.put_le64(cartridge.size)
  save.put_le64(cartridge.checksum)
  save.put_le16(state.bank)
  save.extend(state.ram)
  save.extend(state.keypad)
  save.extend(state.display)
  save.put_le64(cartridge.hash)
  save.put_le64(crc.crc64(0, save))
  save
}

// Returns none unless the bytes are a whole, undamaged save of a known version.
pub fn decode(save: [u8]) -> Contents? {
  claim (result is not none) == is_whole(save)
  claim if result is some(contents) { holds(save, contents) }

  if save.size < fixed_size or not save.starts_with(mark) { return none }
  has_hash = match save[version_at] {
    1 => false
    2 => true
    else => return none
  }

  // The sizes have to add up, so that a save can't be cut short or lengthened even where the
  // checksum would happen to match.
  keypad_size = try Size.of(save.load_le64(keypad_size_at))
  display_size = try Size.of(save.load_le64(display_size_at))
  display_at = devices_at + keypad_size
  devices_end = display_at + display_size
  checksum_at = if has_hash { devices_end + hash_size } else { devices_end }
  if save.size != checksum_at + checksum_size { return none }

  if save.load_le64(checksum_at) != crc.crc64(0, save[..checksum_at]) { return none }

  size = save.load_le64(cartridge_size_at)
  checksum = save.load_le64(cartridge_checksum_at)
  Contents {
    cartridge: if has_hash {
      :version_2(Fingerprint { size, checksum, hash: save.load_le64(devices_end) })
    } else {
      :version_1(SizeAndChecksum { size, checksum })
    },
    state: State {
      bank: save.load_le16(bank_at),
      ram: save[ram_at..devices_at],
      keypad: save[devices_at..display_at],
      display: save[display_at..devices_end],
    },
  }
}

// These two repeat README.md's table, with its numbers.

pub spec fn is_whole(save: [u8]) -> Bool {
  save.size >= 8242
    and save[..7] == ['P', 'H', 'R', 'S', 'B', 'U', 'S']
    and save[7] is 1 | 2
    and save.size - Int(save.load_le64(8)) - Int(save.load_le64(16))
      == if save[7] == 1 { 8242 } else { 8250 }
    and save.load_le64(save.size - 8) == crc.crc64_of(0, save[..save.size - 8])
}

pub spec fn holds(save: [u8], contents: Contents) -> Bool {
  state = contents.state
  display_at = 8234 + state.keypad.size
  devices_end = display_at + state.display.size
  save.size == devices_end + (if contents.cartridge is :version_1(_) { 8 } else { 16 })
    and save.load_le64(8) == state.keypad.size
    and save.load_le16(40) == state.bank
    and save[42..8234] == state.ram
    and save[8234..display_at] == state.keypad
    and save[display_at..devices_end] == state.display
    and match contents.cartridge {
      :version_1(cartridge) => save[7] == 1
        and save.load_le64(24) == cartridge.size
        and save.load_le64(32) == cartridge.checksum
      :version_2(cartridge) => save[7] == 2
        and save.load_le64(24) == cartridge.size
        and save.load_le64(32) == cartridge.checksum
        and save.load_le64(devices_end) == cartridge.hash
    }
}

pub proof fn changed_byte_shows(save: [u8], at: Size, byte: u8) {
  require is_whole(save), at < save.size, byte != save[at]
  claim not is_whole(save.with_item_at(at, byte))

  end = save.size - 8
  if at < end { crc.crc64_shows_change(0, save[..end], at, byte) }
}

// So a save that's cut short isn't whole, and nor is one that's lengthened.
pub proof fn changed_length_shows(shorter: [u8], longer: [u8]) {
  require shorter.size < longer.size, longer[..shorter.size] == shorter
  claim not (is_whole(shorter) and is_whole(longer))
}
