// A made-up processor, which has no instructions, but uses its memory as a phrasebook's would.
import random

pub const bank_count = 1024  // That's 16 MiB.

// What the processor is wired to.
pub trait Machine {
  read(edit self, address: u16) -> u8
  write(edit self, address: u16, value: u8)
  press(edit self, key: u8)
}

pub type Processor { rng: random.Rng, pub readonly checksum: u64 = 0 }

pub fn Processor.new(seed: Int) -> Processor { Processor { rng: random.new(seed) } }

// Makes at least this many accesses, one at a time. About 60% fetch code, 15% read the dictionary,
// 20% use RAM, 2% switch banks and 3% use a device.
pub fn Processor.run(edit self, edit machine: any Machine, accesses: Int) {
  var checksum = @checksum, made = 0
  while made < accesses {
    // One draw decides a whole step, so that little of the time goes on random numbers.
    bits = @rng.next()
    place = Int(((bits >> 16) ^ checksum) & 0xffff)
    value = u8.wrap(bits >> 32)
    spare = Int(bits >> 40)

    var start = 0, length = 0
    match bits & 1023 {
      0..=244 => {
        // Jump to a run of code, which is in the fixed window four times in five.
        length = 4 + (spare & 7)
        start = 0xc000 - 0x4000 * Int(value < 51) + ((place * (0x4000 - 11)) >> 16)
      }
      245..=257 => {
        // Look up an entry of the dictionary.
        length = 8 + (((spare & 0xffff) * 57) >> 16)
        start = 0x8000 + ((place * (0x4000 - 64)) >> 16)
      }
      258..=625 => checksum = mix(checksum, machine.read(u16((place * 0x6000) >> 16)))
      626..=870 => machine.write(u16((place * 0x6000) >> 16), value)
      871..=901 => machine.write(0x7000, value)
      902..=931 => machine.write(0x7001, value % (bank_count / 256))
      932..=977 => {
        if (spare & 63) == 0 { machine.press('a' + value % 26) }
        checksum = mix(checksum, machine.read(0x7100 + u16(value & 1)))
      }
      978..=1019 => machine.write(0x7201, value)
      1020..=1022 => machine.write(0x7200, value % 64)
      else => machine.write(0x7202, 0)
    }

    for address in start..start + length { checksum = mix(checksum, machine.read(u16(address))) }
    made += max(length, 1)
  }

  @checksum = checksum
}

pub fn mix(checksum: u64, byte: u8) -> u64 { checksum.rotate_left(1) +% u64(byte) }
