// Checks that a save knows its cartridge and its bank, with a cartridge of 1 MiB and one of 1 GiB.
import /test/support/buses { Constructor, Phrasebook, new_bus, select_bank }
import /test/support/cartridges { block, zeros_ending_in }

// Returns a save that has the last bank selected.
fn save_and_restore_last_bank(constructor: Constructor, size: Size) -> List<u8> {
  var bus = new_bus(zeros_ending_in(0x42, size), constructor)
  select_bank(edit bus, size / 0x4000 - 1)
  save = bus.save()
  if save.size > 8400 { panic("the save is too large") }
  bus.write(if bus.bank > 0xff { 0x7001 } else { 0x7000 }, 0)
  if bus.read(0xbfff) != 0 { panic("the bank wasn't switched") }
  bus.restore(save)
  if bus.read(0xbfff) != 0x42 { panic("the bank wasn't restored") }
  save
}

fn is_for_other_cartridge(take bus: Phrasebook, save: [u8]) -> Bool {
  bus.restore(save) catch reason { return reason == :other_cartridge }
  false
}

fn change_last_byte(size: Size) {
  save = save_and_restore_last_bank(:new, size)
  if save_and_restore_last_bank(:from_list, size) != save {
    panic("the two kinds of bus gave different saves")
  }

  other = new_bus(zeros_ending_in(0x43, size), :from_list)
  if not is_for_other_cartridge(other, save) { panic("another last byte wasn't noticed") }
}

fn change_language(constructor: Constructor, size: Size) {
  save = new_bus(block("Bonjour", size, filler: 0xff), constructor).save()
  for text in ["Guten Morgen", "Hola"] {
    other = new_bus(block(text, size, filler: 0xff), constructor)
    if not is_for_other_cartridge(other, save) { panic("the French save was taken") }
  }
}

pub fn run() {
  for size in [1 << 20, 1 << 30] {
    change_last_byte(size)
    for constructor in Constructor.all { change_language(constructor, size) }
  }
}
