// RAM holds what was last written to it, through every mirror.
part of proved

spec fn are_mirrors(a: u16, b: u16) -> Bool {
  a < 0x6000 and b < 0x6000 and a % 0x2000 == b % 0x2000
}

// A byte that's written to RAM reads back through every mirror, whatever happens in between, short
// of another write to that byte.
pub fn write_then_read(
  edit bus: Bus<Keypad, Display>,
  written: u16,
  value: u8,
  between: [Step],
  mirror: u16,
) -> u8 {
  proved require are_mirrors(written, mirror)
  proved require every step in between {
    if step is :write(address, _) { not are_mirrors(address, written) }
  }

  claim result == value

  bus.write(written, value)
  for step in between {
    invariant bus.ram()[written % 0x2000] == value  // No other step changes this byte.

    step.run(edit bus)
  }

  bus.read(mirror)
}

// What the steps last wrote through any of an address's mirrors, or 0 if they never did.
spec fn last_written(steps: [Step], address: u16) -> u8 {
  last = steps.last() else return 0
  if last is :write(written, value) and are_mirrors(written, address) { return value }
  last_written(steps[..steps.size - 1], address)
}

// From power-on, RAM never holds a byte that the program didn't put there, or one that's stale.
pub fn run_then_read_ram(cartridge: [u8], uses_from_list: Bool, steps: [Step], address: u16) -> u8 {
  require cartridge.size <= 1 << 30, address < 0x6000
  claim succeeds and result == last_written(steps, address)

  var bus = power_on(cartridge, uses_from_list)
  for done, step in steps {
    invariant bus.ram()[address % 0x2000] == last_written(steps[..done], address)

    step.run(edit bus)
  }

  bus.read(address)
}
