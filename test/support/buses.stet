// Makes and drives buses, for both the unit tests and the scripts.
import phrasebus { Bus, Device }
import phrasebus/display { Display }
import phrasebus/keypad { Keypad }

// A bus with the supplied devices.
pub type Phrasebook = Bus<Keypad, Display>

pub type Constructor = new | from_list

// It takes the list, so that `from_list` can be timed without a copy.
pub fn Constructor.make_bus<Keys: Device, Screen: Device>(
  self,
  take cartridge: List<u8>,
  take keypad: Keys,
  take display: Screen,
) -> Bus<Keys, Screen> {
  match self {
    :new => Bus.new(cartridge, keypad, display)
    :from_list => Bus.from_list(cartridge, keypad, display)
  }
}

pub fn new_bus(take cartridge: List<u8>, constructor: Constructor = :new) -> Phrasebook {
  constructor.make_bus(cartridge, Keypad.new(), Display.new())
}

pub fn select_bank<Keys: Device, Screen: Device>(edit bus: Bus<Keys, Screen>, bank: Int) {
  bus.write(0x7000, u8(bank % 256))
  bus.write(0x7001, u8(bank / 256))
}
