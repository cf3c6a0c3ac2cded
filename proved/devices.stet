// What reaches a device, and how often.
part of proved

pub type Access = read(u8) | write(u8, u8)

// A device that lists its accesses, and may have any answer for a read.
pub data Witness { log: List<Access>, answer: u8 }

Witness is Device {
  fn read(edit self, register: u8) -> u8 {
    @log.push(:read(register))
    @answer
  }

  fn write(edit self, register: u8, value: u8) { @log.push(:write(register, value)) }
}

// A witness saves its answer and not its log, and refuses any other number of bytes.
Witness is Savable {
  fn save(self) -> List<u8> { [@answer] }

  fn decode(self, bytes: [u8]) -> u8? {
    if bytes is [answer] { answer } else { none }
  }

  fn restore(edit self, take answer: u8) { @answer = answer }
}

// A read adds one entry to the end of its own device's log, and none to any other.
pub fn witness_read(edit bus: Bus<Witness, Witness>, address: u16) -> u8 {
  spec access = Access.read(u8(address % 256))

  claim bus.keypad.log == old bus.keypad.log + if address / 256 == 0x71 { [access] } else { [] }
  claim bus.display.log == old bus.display.log + if address / 256 == 0x72 { [access] } else { [] }
  claim if address / 256 == 0x71 { result == old bus.keypad.answer }
  claim if address / 256 == 0x72 { result == old bus.display.answer }

  bus.read(address)
}

// So does a write.
pub fn witness_write(edit bus: Bus<Witness, Witness>, address: u16, value: u8) {
  spec access = Access.write(u8(address % 256), value)

  claim bus.keypad.log == old bus.keypad.log + if address / 256 == 0x71 { [access] } else { [] }
  claim bus.display.log == old bus.display.log + if address / 256 == 0x72 { [access] } else { [] }

  bus.write(address, value)
}

// A restore isn't a register access, whether it succeeds or fails. Saving can't be one, since it
// can't edit the bus.
pub fn witness_restore(edit bus: Bus<Witness, Witness>, bytes: [u8]) {
  claim bus.keypad.log == old bus.keypad.log and bus.display.log == old bus.display.log

  bus.restore(bytes)
}

// Through the bus, a read has just the answer and the effect that it has on the simulated device
// itself, and leaves the other alone. So the devices' own claims hold at their addresses.
pub fn read_matches_device(edit bus: Bus<Keypad, Display>, address: u16) -> Bool {
  claim result

  var pad = copy bus.keypad, screen = copy bus.display
  answer = bus.read(address)
  if address / 256 == 0x71 and pad.read(u8(address % 256)) != answer { return false }
  if address / 256 == 0x72 and screen.read(u8(address % 256)) != answer { return false }
  bus.keypad == pad and bus.display == screen
}

// So does a write.
pub fn write_matches_device(edit bus: Bus<Keypad, Display>, address: u16, value: u8) -> Bool {
  claim result

  var pad = copy bus.keypad, screen = copy bus.display
  bus.write(address, value)
  if address / 256 == 0x71 { pad.write(u8(address % 256), value) }
  if address / 256 == 0x72 { screen.write(u8(address % 256), value) }
  bus.keypad == pad and bus.display == screen
}
