// Claims that span several calls, or depend on which devices a bus has. Each topic has a part in
// proved/, and this file has what they share. README.md names the functions behind each sentence
// that it calls proved. Users of the package can't import any of this.
part proved/devices
part proved/keys
part proved/ram
part proved/rom
part proved/saves
part proved/refusals
part proved/looks

import crc
import xxh
import ./display { Display }
import ./keypad { Keypad }
import ./layout
import ./phrasebus { Bus, Device, RestoreError, Savable }

// Something that an emulator does with its bus. A bank switch is a write. These hold plain numbers,
// since a narrower type would hide from the claims below some values that a caller can pass.
pub type Step = read(u16) | write(u16, u8) | press(u8)

// With the simulated devices, any step ends, leaves the heap alone and can't crash.
pub fn Step.run(self, edit bus: Bus<Keypad, Display>) {
  claim terminates
  claim never allocates
  claim never frees
  claim never panics

  match self {
    :read(address) => _ = bus.read(address)
    :write(address, value) => bus.write(address, value)
    :press(byte) => bus.keypad.press(byte) catch _ {}  // A full keypad drops it.
  }
}

// Makes a bus by `Bus.from_list` or by `Bus.new`, so a claim that takes the flag covers both.
fn power_on(cartridge: [u8], uses_from_list: Bool) -> Bus<Keypad, Display> {
  if uses_from_list {
    Bus.from_list(cartridge, Keypad.new(), Display.new())
  } else {
    Bus.new(cartridge, Keypad.new(), Display.new())
  }
}
