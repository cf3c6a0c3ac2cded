// A save of either version puts back the state that it was made in.
part of proved

// With the simulated devices, saving ends and can't crash, and a save is small and of version 2.
pub fn save_any(bus: Bus<Keypad, Display>) -> List<u8> {
  claim terminates
  claim never panics
  claim result.size <= 8400
  claim result[7] == 2

  bus.save()
}

// Two buses can be in the same state though they were made in different ways, or their keys lie at
// different places in the ring.
spec fn is_same_state(a: Bus<Keypad, Display>, b: Bus<Keypad, Display>) -> Bool {
  a.rom() == b.rom()
    and a.ram() == b.ram()
    and a.bank == b.bank
    and a.keypad.keys() == b.keypad.keys()
    and a.display == b.display
}

pub fn saves_match(a: Bus<Keypad, Display>, b: Bus<Keypad, Display>) -> Bool {
  proved require is_same_state(a, b)
  claim result

  a.save() == b.save()
}

// Takes a step on two buses in the same state, and returns whether they gave the same answer.
fn Step.run_both(self, edit a: Bus<Keypad, Display>, edit b: Bus<Keypad, Display>) -> Bool {
  proved require is_same_state(a, b)
  claim result and is_same_state(a, b)

  match self {
    :read(address) => a.read(address) == b.read(address)
    :write(address, value) => {
      a.write(address, value)
      b.write(address, value)
      true
    }
    :press(byte) => is_pressed(edit a.keypad, byte) == is_pressed(edit b.keypad, byte)
  }
}

fn is_pressed(edit pad: Keypad, byte: u8) -> Bool {
  pad.press(byte) catch _ { return false }
  true
}

// Any bus with an equal cartridge takes a save, and then answers any steps as the saved bus does.
pub fn restore_then_compare(
  edit saved: Bus<Keypad, Display>,
  edit restored: Bus<Keypad, Display>,
  steps: [Step],
) -> Bool {
  proved require saved.rom() == restored.rom()
  claim succeeds and result
  claim is_same_state(saved, restored)

  restored.restore(saved.save())
  for step in steps {
    invariant is_same_state(saved, restored)  // No step sets them apart.

    if not step.run_both(edit saved, edit restored) { return false }
  }

  true
}

// The save that version 1 made of a bus still puts any bus with an equal cartridge in that state.
pub fn restore_old_save(
  saved: Bus<Keypad, Display>,
  edit restored: Bus<Keypad, Display>,
  save: [u8],
) {
  proved require saved.rom() == restored.rom() and is_old_save_of(save, saved)
  claim succeeds and is_same_state(saved, restored)

  restored.restore(save)
}

// This spells version 1 out, so that no change to layout.stet can change what it means.
spec fn is_old_save_of(save: [u8], bus: Bus<Keypad, Display>) -> Bool {
  keys = bus.keypad.keys()
  display_at = 8234 + keys.size
  save.size == display_at + 73
    and save[..8] == ['P', 'H', 'R', 'S', 'B', 'U', 'S', 1]
    and save.load_le64(8) == keys.size
    and save.load_le64(16) == 65
    and save.load_le64(24) == bus.rom().size
    and save.load_le64(32) == crc.crc64_of(0, bus.rom())
    and save.load_le16(40) == bus.bank
    and save[42..8234] == bus.ram()
    and save[8234..display_at] == keys
    and save[display_at..display_at + 64] == bus.display.cells[..]
    and save[display_at + 64] == bus.display.cursor
    and save.load_le64(save.size - 8) == crc.crc64_of(0, save[..save.size - 8])
}
