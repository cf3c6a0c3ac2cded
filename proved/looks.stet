// What a look shows.
part of proved

// With the simulated devices, any look ends, leaves the heap alone and can't crash. It can't change
// the bus, since it can't edit it.
pub fn look_anywhere(bus: Bus<Keypad, Display>, address: u16, bank: u16?) -> u8? {
  claim terminates
  claim never allocates
  claim never frees
  claim never panics
  claim if address is not 0x8000..=0xbfff { result == bus.look(address) }
  claim if address is 0x7100..=0x72ff { (result is none) == (address % 256 > 1) }

  bus.look(address, bank)
}

// A debugger never shows a byte that the processor wouldn't get, and only hides an FF.
pub fn look_then_read(edit bus: Bus<Keypad, Display>, address: u16) -> (u8?, u8) {
  claim result.1 == (result.0 else 0xff)

  shown = bus.look(address)
  (shown, bus.read(address))
}

// Whatever a program has done, naming a bank shows each byte of the cartridge as it was supplied,
// and none beyond its end.
pub fn run_then_look(cartridge: [u8], uses_from_list: Bool, steps: [Step], at: Size) -> u8? {
  require cartridge.size <= 1 << 30, at < 1 << 30
  claim succeeds and result == cartridge.get(at)

  var bus = power_on(cartridge, uses_from_list)
  for step in steps {
    invariant bus.rom().get(at) == cartridge.get(at)  // No step changes ROM.

    step.run(edit bus)
  }

  bus.look(u16(0x8000 + at % 0x4000), bank: u16(at / 0x4000))
}
