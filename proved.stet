// Claims that depend on which devices a bus has. Users of the package can't import this file.
import ./display { Display }
import ./keypad { Keypad }
import ./phrasebus { Bus, Device }

// With the simulated devices, any access ends, leaves the heap alone and can't crash.
pub fn read_and_write(edit bus: Bus<Keypad, Display>, address: u16, value: u8) -> u8 {
  claim terminates
  claim never allocates
  claim never panics

  bus.write(address, value)
  bus.read(address)
}

pub type Access = read(u8) | write(u8, u8)

// A device that lists its accesses, and may have any answer for a read.
pub data Witness { log: List<Access>, answer: u8 }

Witness is Device {
  fn read(edit self, register: u8) -> u8 {
    @log.push(:read(register))
    @answer
  }

  fn write(edit self, register: u8, value: u8) { @log.push(:write(register, value)) }
}

// A read adds one entry to the end of its own device's log, and none to any other.
pub fn witness_read(edit bus: Bus<Witness, Witness>, address: u16) -> u8 {
  spec access = Access.read(u8(address % 256))

  claim bus.keypad.log == old bus.keypad.log + if address / 256 == 0x71 { [access] } else { [] }
  claim bus.display.log == old bus.display.log + if address / 256 == 0x72 { [access] } else { [] }
  claim if address / 256 == 0x71 { result == old bus.keypad.answer }
  claim if address / 256 == 0x72 { result == old bus.display.answer }

  bus.read(address)
}

// So does a write.
pub fn witness_write(edit bus: Bus<Witness, Witness>, address: u16, value: u8) {
  spec access = Access.write(u8(address % 256), value)

  claim bus.keypad.log == old bus.keypad.log + if address / 256 == 0x71 { [access] } else { [] }
  claim bus.display.log == old bus.display.log + if address / 256 == 0x72 { [access] } else { [] }

  bus.write(address, value)
}

// A byte that's written to RAM reads back through every mirror.
pub fn write_then_read(edit bus: Bus<Keypad, Display>, written: u16, value: u8, mirror: u16) -> u8 {
  require written < 0x6000, mirror < 0x6000, written % 0x2000 == mirror % 0x2000
  claim result == value

  bus.write(written, value)
  bus.read(mirror)
}

pub data Write { address: u16, value: u8 }

// Whatever a program has written, it can still fetch any byte of the cartridge as it was supplied.
pub fn scribble_then_fetch(cartridge: [u8], is_reused: Bool, writes: [Write], at: Size) -> u8 {
  require at < cartridge.size <= 1 << 30
  claim succeeds and result == cartridge[at]

  var bus = if is_reused {
    Bus.from_list(cartridge, Keypad.new(), Display.new())
  } else {
    Bus.new(cartridge, Keypad.new(), Display.new())
  }

  for write in writes {
    invariant bus.rom_byte(at) == cartridge[at]  // No write changes ROM.

    bus.write(write.address, write.value)
  }

  bank = at / 0x4000
  bus.write(0x7000, u8(bank % 256))
  bus.write(0x7001, u8(bank / 256))
  bus.read(u16(0x8000 + at % 0x4000))
}
