import phrasebus { Bus, Device, RestoreError, Savable }
import phrasebus/display { Display }
import phrasebus/keypad { Keypad }

pub type Access = read(u8) | write(u8, u8)

// A device that lists its accesses. It answers a read with how many came before, so that a stale
// or repeated answer shows.
pub data Recorder { log: List<Access> = [] }

pub Recorder is Device {
  fn read(edit self, register: u8) -> u8 {
    answer = u8(@log.size % 256)
    @log.push(:read(register))
    answer
  }

  fn write(edit self, register: u8, value: u8) { @log.push(:write(register, value)) }
}

// It saves nothing, so its log carries on through a restore.
pub Recorder is Savable {
  fn save(self) -> List<u8> { [] }

  fn decode(self, _bytes: [u8]) -> Bool? { true }

  fn restore(edit self, take _state: Bool) {}
}

pub type RecordingBus = Bus<Recorder, Recorder>

pub fn recording_bus(cartridge: [u8]) -> RecordingBus {
  Bus.new(cartridge, Recorder {}, Recorder {})
}

pub type Constructor = new | from_list

pub fn Constructor.make_bus(self, cartridge: [u8]) -> RecordingBus {
  @make_bus_with(cartridge, Recorder {}, Recorder {})
}

pub fn Constructor.make_bus_with<Keys: Device, Screen: Device>(
  self,
  cartridge: [u8],
  take keypad: Keys,
  take display: Screen,
) -> Bus<Keys, Screen> {
  match self {
    :new => Bus.new(cartridge, keypad, display)
    :from_list => Bus.from_list(cartridge, keypad, display)
  }
}

// Makes a cartridge in which no byte is FF, and pages that are near each other all differ.
pub fn made_up_cartridge(size: Size) -> List<u8> { List.filled_by(size, at => u8(at % 251)) }

pub fn select_bank(edit bus: RecordingBus, bank: Int) {
  bus.write(0x7000, u8(bank % 256))
  bus.write(0x7001, u8(bank / 256))
}

pub type Phrasebook = Bus<Keypad, Display>

pub fn new_bus(cartridge: [u8], constructor: Constructor = :new) -> Phrasebook {
  constructor.make_bus_with(cartridge, Keypad.new(), Display.new())
}

pub fn read_all(edit bus: Phrasebook, addresses: [u16]) -> List<u8> {
  addresses.map(address => bus.read(address))
}

pub fn expect_refusal(edit bus: Phrasebook, bytes: [u8], reason: RestoreError) {
  before = bus.save()
  bus.restore(bytes) catch e {
    expect e == reason
    expect bus.save() == before
    return
  }

  panic("the bytes were restored")
}

pub fn inverted(bytes: [u8], at: Int) -> List<u8> {
  var changed = copy bytes
  changed[at] = ~changed[at]
  changed
}
