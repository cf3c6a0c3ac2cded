// What the unit tests share, beyond what the scripts use too, which is in test/support/.
import phrasebus { Bus, Device, Savable }
import /test/support/buses { Constructor, Phrasebook, new_bus }

pub type Access = read(u8) | write(u8, u8)

// A device that lists its accesses. It answers a read with how many came before, so that a stale
// or repeated answer shows.
pub data Recorder { log: List<Access> = [] }

pub Recorder is Device {
  fn read(edit self, register: u8) -> u8 {
    answer = u8(@log.size % 256)
    @log.push(:read(register))
    answer
  }

  fn write(edit self, register: u8, value: u8) { @log.push(:write(register, value)) }
}

// It saves nothing, so its log carries on through a restore.
pub Recorder is Savable {
  fn save(self) -> List<u8> { [] }

  fn decode(self, _bytes: [u8]) -> Bool? { true }

  fn restore(edit self, take _state: Bool) {}
}

pub type RecordingBus = Bus<Recorder, Recorder>

pub fn recording_bus(cartridge: [u8], constructor: Constructor = :new) -> RecordingBus {
  constructor.make_bus(cartridge, Recorder {}, Recorder {})
}

// A test that calls this runs once for each way to make a bus.
pub fn each_bus(cartridge: [u8]) -> Phrasebook { new_bus(cartridge, each(Constructor.all)) }

// Makes a cartridge in which no byte is FF, and pages that are near each other all differ.
pub fn made_up_cartridge(size: Size) -> List<u8> { List.filled_by(size, at => u8(at % 251)) }

pub const megabyte: List<u8> = made_up_cartridge(1 << 20)

// It ends just after the first page of bank 16, which is in the part that `from_list` keeps apart.
pub const ragged_cartridge: List<u8> = made_up_cartridge(0x4_2001)

pub fn write_all(edit bus: Phrasebook, writes: [(u16, u8)]) {
  for (address, value) in writes { bus.write(address, value) }
}

// Passes the bytes on without testing them, and fails if any press does.
pub fn press_all(edit bus: Phrasebook, bytes: [u8]) {
  for byte in bytes { bus.keypad.press(byte) }
}

pub fn read_all(edit bus: Phrasebook, addresses: [u16]) -> List<u8> {
  addresses.map(address => bus.read(address))
}
