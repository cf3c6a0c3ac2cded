// Keys come out of the bus as they were pressed.
part of proved

// The count at 7100 is exactly how many keys 7101 gives before it gives 0, and those are all the
// keys that were waiting, oldest first.
pub fn count_then_take_keys(edit bus: Bus<Keypad, Display>) -> (u8, List<u8>) {
  claim terminates
  claim never panics
  claim result.0 == result.1.size
  claim result.1 == (old bus).keypad.keys()

  count = bus.read(0x7100)
  var taken = List<u8>()
  loop {
    invariant taken + bus.keypad.keys() == (old bus).keypad.keys()
    decreases bus.keypad.waiting

    key = bus.read(0x7101)
    if key == 0 { return (count, taken) }
    taken.push(key)
  }
}

// Whatever bytes are pressed, all but the zeros come out in that order, after the keys that were
// already waiting. None is lost until there are 16.
pub fn press_then_take_keys(edit bus: Bus<Keypad, Display>, bytes: [u8]) -> List<u8> {
  spec before = (old bus).keypad.keys()

  claim never panics
  claim result == (before + bytes.filter(byte => byte != 0)).first_items(16)

  for done, pressed in bytes {
    invariant bus.keypad.keys()
      == (before + bytes[..done].filter(byte => byte != 0)).first_items(16)

    bus.keypad.press(pressed) catch _ {}
  }

  count_then_take_keys(edit bus).1
}
