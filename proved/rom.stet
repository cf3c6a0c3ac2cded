// Every byte of the cartridge stays in reach, and never changes.
part of proved

// Whatever a program has done, it can still read any byte of the cartridge as it was supplied.
pub fn run_then_read_rom(cartridge: [u8], uses_from_list: Bool, steps: [Step], at: Size) -> u8 {
  require at < cartridge.size <= 1 << 30
  claim succeeds and result == cartridge[at]

  var bus = power_on(cartridge, uses_from_list)
  for step in steps {
    invariant bus.rom_byte(at) == cartridge[at]  // No step changes ROM.

    step.run(edit bus)
  }

  bank = at / 0x4000
  bus.write(0x7000, u8(bank % 256))
  bus.write(0x7001, u8(bank / 256))
  bus.read(u16(0x8000 + at % 0x4000))
}
