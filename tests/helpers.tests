import phrasebus { Bus }

// Makes a cartridge in which no byte is FF, and pages that are near each other all differ.
pub fn made_up_cartridge(size: Size) -> List<u8> { List.filled_by(size, at => u8(at % 251)) }

pub fn select_bank(edit bus: Bus, bank: Int) {
  bus.write(0x7000, u8(bank % 256))
  bus.write(0x7001, u8(bank / 256))
}
