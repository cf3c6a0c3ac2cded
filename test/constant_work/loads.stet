// Loads that make the same calls whatever the cartridge's size, for test/constant_work.sh.
import phrasebus { bank_size }
import /test/support/buses { Constructor, new_bus, select_bank }

// Makes a bus. Each pass then reads and writes every address under the first, the middle and the
// last bank, and a missing one, with a switch each time. Returns how many accesses that took.
pub fn sweep(constructor: Constructor, bank_count: u16, passes: u8) -> Int {
  var bus = new_bus(List.filled(Int(bank_count) * bank_size, u8(1)), constructor)
  var accesses = 0
  for _ in 0..passes {
    for address in 0..=0xffff {
      for bank in [0, bank_count / 2, bank_count - 1, bank_count] {
        select_bank(edit bus, bank)
        bus.write(u16(address), bus.read(u16(address)))
        accesses += 4
      }
    }
  }

  accesses
}

// Makes a bus. Each pass then looks at every address with no bank named, and naming each of the
// four that `sweep` selects. Returns how many looks that took.
pub fn look_around(constructor: Constructor, bank_count: u16, passes: u8) -> Int {
  bus = new_bus(List.filled(Int(bank_count) * bank_size, u8(1)), constructor)
  banks: [u16?; 5] = [none, 0, bank_count / 2, bank_count - 1, bank_count]
  var looks = 0
  for _ in 0..passes {
    for address in 0..=0xffff {
      for bank in banks {
        if bus.look(u16(address), bank) == 0xff { panic("this bus holds no FF") }
        looks += 1
      }
    }
  }

  looks
}
