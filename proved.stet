// Claims that depend on which devices a bus has. Users of the package can't import this file.
import ./display { Display }
import ./keypad { Keypad }
import ./phrasebus { Bus, Device }

// Something that an emulator does with its bus. A bank switch is a write. These hold plain numbers,
// since a narrower type would hide from the claims below some values that a caller can pass.
pub type Step = read(u16) | write(u16, u8) | press(u8)

// With the simulated devices, any step ends, leaves the heap alone and can't crash.
pub fn Step.run(self, edit bus: Bus<Keypad, Display>) {
  claim terminates
  claim never allocates
  claim never frees
  claim never panics

  match self {
    :read(address) => _ = bus.read(address)
    :write(address, value) => bus.write(address, value)
    :press(byte) => bus.keypad.press(byte) catch _ {}  // A full keypad drops it.
  }
}

pub type Access = read(u8) | write(u8, u8)

// A device that lists its accesses, and may have any answer for a read.
pub data Witness { log: List<Access>, answer: u8 }

Witness is Device {
  fn read(edit self, register: u8) -> u8 {
    @log.push(:read(register))
    @answer
  }

  fn write(edit self, register: u8, value: u8) { @log.push(:write(register, value)) }
}

// A read adds one entry to the end of its own device's log, and none to any other.
pub fn witness_read(edit bus: Bus<Witness, Witness>, address: u16) -> u8 {
  spec access = Access.read(u8(address % 256))

  claim bus.keypad.log == old bus.keypad.log + if address / 256 == 0x71 { [access] } else { [] }
  claim bus.display.log == old bus.display.log + if address / 256 == 0x72 { [access] } else { [] }
  claim if address / 256 == 0x71 { result == old bus.keypad.answer }
  claim if address / 256 == 0x72 { result == old bus.display.answer }

  bus.read(address)
}

// So does a write.
pub fn witness_write(edit bus: Bus<Witness, Witness>, address: u16, value: u8) {
  spec access = Access.write(u8(address % 256), value)

  claim bus.keypad.log == old bus.keypad.log + if address / 256 == 0x71 { [access] } else { [] }
  claim bus.display.log == old bus.display.log + if address / 256 == 0x72 { [access] } else { [] }

  bus.write(address, value)
}

// Through the bus, a read has just the answer and the effect that it has on the simulated device
// itself, and leaves the other alone. So the devices' own claims hold at their addresses.
pub fn read_matches_device(edit bus: Bus<Keypad, Display>, address: u16) -> Bool {
  claim result

  var pad = copy bus.keypad, screen = copy bus.display
  answer = bus.read(address)
  if address / 256 == 0x71 and pad.read(u8(address % 256)) != answer { return false }
  if address / 256 == 0x72 and screen.read(u8(address % 256)) != answer { return false }
  bus.keypad == pad and bus.display == screen
}

// So does a write.
pub fn write_matches_device(edit bus: Bus<Keypad, Display>, address: u16, value: u8) -> Bool {
  claim result

  var pad = copy bus.keypad, screen = copy bus.display
  bus.write(address, value)
  if address / 256 == 0x71 { pad.write(u8(address % 256), value) }
  if address / 256 == 0x72 { screen.write(u8(address % 256), value) }
  bus.keypad == pad and bus.display == screen
}

// The count at 7100 is exactly how many keys 7101 gives before it gives 0, and those are all the
// keys that were waiting, oldest first.
pub fn count_then_take_keys(edit bus: Bus<Keypad, Display>) -> (u8, List<u8>) {
  claim terminates
  claim never panics
  claim result.0 == result.1.size
  claim result.1 == (old bus).keypad.keys()

  count = bus.read(0x7100)
  var taken = List<u8>()
  loop {
    invariant taken + bus.keypad.keys() == (old bus).keypad.keys()
    decreases bus.keypad.waiting

    key = bus.read(0x7101)
    if key == 0 { return (count, taken) }
    taken.push(key)
  }
}

// Whatever bytes are pressed, all but the zeros come out in that order, after the keys that were
// already waiting. None is lost until there are 16.
pub fn press_then_take_keys(edit bus: Bus<Keypad, Display>, bytes: [u8]) -> List<u8> {
  spec before = (old bus).keypad.keys()

  claim never panics
  claim result == (before + bytes.filter(byte => byte != 0)).first_items(16)

  for done, pressed in bytes {
    invariant bus.keypad.keys()
      == (before + bytes[..done].filter(byte => byte != 0)).first_items(16)

    bus.keypad.press(pressed) catch _ {}
  }

  count_then_take_keys(edit bus).1
}

fn power_on(cartridge: [u8], is_reused: Bool) -> Bus<Keypad, Display> {
  if is_reused {
    Bus.from_list(cartridge, Keypad.new(), Display.new())
  } else {
    Bus.new(cartridge, Keypad.new(), Display.new())
  }
}

spec fn are_mirrors(a: u16, b: u16) -> Bool {
  a < 0x6000 and b < 0x6000 and a % 0x2000 == b % 0x2000
}

// A byte that's written to RAM reads back through every mirror, whatever happens in between, short
// of another write to that byte.
pub fn write_then_read(
  edit bus: Bus<Keypad, Display>,
  written: u16,
  value: u8,
  between: [Step],
  mirror: u16,
) -> u8 {
  proved require are_mirrors(written, mirror)
  proved require every step in between {
    if step is :write(address, _) { not are_mirrors(address, written) }
  }

  claim result == value

  bus.write(written, value)
  for step in between {
    invariant bus.ram()[written % 0x2000] == value  // No other step changes this byte.

    step.run(edit bus)
  }

  bus.read(mirror)
}

// What the steps last wrote through any of an address's mirrors, or 0 if they never did.
spec fn last_written(steps: [Step], address: u16) -> u8 {
  last = steps.last() else return 0
  if last is :write(written, value) and are_mirrors(written, address) { return value }
  last_written(steps[..steps.size - 1], address)
}

// From power-on, RAM never holds a byte that the program didn't put there, or one that's stale.
pub fn run_then_read_ram(cartridge: [u8], is_reused: Bool, steps: [Step], address: u16) -> u8 {
  require cartridge.size <= 1 << 30, address < 0x6000
  claim succeeds and result == last_written(steps, address)

  var bus = power_on(cartridge, is_reused)
  for done, step in steps {
    invariant bus.ram()[address % 0x2000] == last_written(steps[..done], address)

    step.run(edit bus)
  }

  bus.read(address)
}

// Whatever a program has done, it can still fetch any byte of the cartridge as it was supplied.
pub fn scribble_then_fetch(cartridge: [u8], is_reused: Bool, steps: [Step], at: Size) -> u8 {
  require at < cartridge.size <= 1 << 30
  claim succeeds and result == cartridge[at]

  var bus = power_on(cartridge, is_reused)
  for step in steps {
    invariant bus.rom_byte(at) == cartridge[at]  // No step changes ROM.

    step.run(edit bus)
  }

  bank = at / 0x4000
  bus.write(0x7000, u8(bank % 256))
  bus.write(0x7001, u8(bank / 256))
  bus.read(u16(0x8000 + at % 0x4000))
}
