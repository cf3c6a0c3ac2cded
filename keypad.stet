// A simulated keypad, which keeps key presses until the emulated program reads them.

pub module

import ./phrasebus { Device, Savable, open_bus }

must not panic

// How many presses can wait at once.
pub const capacity = 16

// A read gives the number of keys that are waiting. Any write discards them.
pub const count_register: u8 = 0

// A read takes the oldest key, or gives `no_key` if none is waiting.
pub const key_register: u8 = 1

pub const no_key: u8 = 0

// A key's code. The emulator chooses which key has which.
pub type KeyCode = u8 where it != no_key

// Callers may test their bytes with this type, so it mustn't shut out a key.
claim every code: u8 { (KeyCode.of(code) is none) == (code == 0) }

type Slot = Int where 0 <= it < capacity
type Count = Int where 0 <= it <= capacity

// The waiting keys are in a ring, so that nothing is allocated or moved.
pub type Keypad { ring: [u8; capacity], oldest: Slot, pub readonly waiting: Count }
  // A key that's waiting can't be mistaken for no key.
  claim every key in @keys() { key != 0 }

pub data Full {}

Full is Shown {
  fn text(self) -> Text { "the keypad already has {capacity} keys waiting" }
}

pub fn Keypad.new() -> Keypad {
  claim result.keys().is_empty()

  Keypad { ring: [no_key; capacity], oldest: 0, waiting: 0 }
}

// Adds a key after those that are waiting. If there's no room, it fails and changes nothing.
// It takes any byte. 0 isn't a key, so pressing it succeeds and changes nothing, even with no room.
pub fn Keypad.press(edit self, key: u8) fails Full {
  claim fails == (key != 0 and (old self).keys().size == 16)
  claim if succeeds and key != 0 { @keys() == (old self).keys() + [key] } else { self == old self }

  if key == no_key { return }
  if @waiting == capacity { fail Full {} }
  @ring[(@oldest + @waiting) % capacity] = key
  @waiting += 1
}

fn Keypad.take_key(edit self) -> u8 {
  if @waiting == 0 { return no_key }
  key = @ring[@oldest]
  @oldest = (@oldest + 1) % capacity
  @waiting -= 1
  key
}

pub Keypad is Device {
  fn read(edit self, register: u8) -> u8 {
    spec before = (old self).keys()

    claim result == match register {
      0 => before.size
      1 => before.first() else 0
      else => 0xff
    }

    claim @keys() == if register == 1 and before.size > 0 { before[1..] } else { before }

    // Nearly every poll finds no key, and then the count is 0, just as `no_key` is.
    if @waiting == 0 and register <= key_register { return 0 }

    match register {
      keypad.count_register => u8(@waiting)
      keypad.key_register => @take_key()
      else => open_bus
    }
  }

  fn write(edit self, register: u8, _value: u8) {
    claim @keys() == if register == 0 { [] } else { (old self).keys() }

    if register == count_register { @waiting = 0 }
  }

  fn look_at_register(self, register: u8) -> u8? {
    match register {
      keypad.count_register => u8(@waiting)
      keypad.key_register => if @waiting == 0 { no_key } else { @ring[@oldest] }
      else => none
    }
  }
}

// Its part of a save is the waiting keys, oldest first. Where they lie in the ring is left out,
// since that depends on what was pressed before.
pub Keypad is Savable {
  fn save(self) -> List<u8> {
    claim result == @keys()

    List.filled_by(@waiting, place => @ring[(@oldest + place) % capacity])
  }

  fn decode(self, bytes: [u8]) -> Keypad? {
    claim (result is none) == (bytes.size > 16 or bytes.has(0))
    claim if result is some(pad) { pad.keys() == bytes }

    if bytes.size > capacity or bytes.has(no_key) { return none }
    var ring = [no_key; capacity]
    ring[..bytes.size].copy_from(bytes)
    Keypad { ring, oldest: 0, waiting: bytes.size }
  }

  fn restore(edit self, take state: Keypad) { self = state }
}

// The keys that are waiting, oldest first. The claims above are written in terms of this.
pub spec fn Keypad.keys(self) -> [u8] {
  claim result.size == @waiting

  range_list(0, @waiting).map(place => @ring[(@oldest + place) % capacity])
}
