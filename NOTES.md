# Notes

## Open questions
None.

## Rules that must always hold
1. A byte that I write to RAM reads back through every mirror, and no other byte changes.
2. I can read every byte of my cartridge by selecting its bank, and see it by naming its bank in a
   look. Naming a bank makes no difference outside 8000–BFFF.
3. No write or restore ever changes my cartridge.
4. Each register access reaches its device exactly once, in order. Nothing else is an access, so no
   device sees a read or a write from a look, a save or a restore.
5. The keypad's and the display's registers do what README.md's memory map says, and nothing else.
6. The count at 7100 is exactly how many keys I can take from 7101 before it gives 0, and they come
   out in the order that they were pressed.
7. A new bus keeps my devices as I gave them. Reads, writes and looks work with any device, even one
   that can't be saved.
8. No address, value or bank number can crash my emulator, and a look or a save never fails. With the
   supplied devices, nor can any byte that I press, or any bytes that I restore, of any version.
9. A look, a save and a restore that fails change nothing, in the bus or in either device.
10. With no bank named, any byte that a look gives is the one that a read of that address would give
    just then. Outside the devices' registers, a look gives none exactly at an unmapped address, and
    where a window lies beyond the cartridge's end.
11. After I restore a save, every sequence of reads, writes and presses gives just what it would
    have given when I saved.
12. Two machines with equal cartridges, in the same state, give identical saves, of version 2. With
    the supplied devices, a save has at most 8,400 bytes.
13. A restore always refuses a save that's cut short, lengthened or changed in one byte, then one
    whose cartridge differs in size or in one byte, and then one that describes an impossible state.
    Carrying its own CRC-64 or CRC-32, of the whole or of any part, doesn't make another cartridge
    take a save of version 2.
14. A save of version 1 restores with any cartridge of the same size and CRC-64, unless it's damaged
    or a device refuses its part.
15. An access or a look takes constant time, even if it switches or names a bank. Neither they nor a
    press allocate anything. A hundred million accesses take seconds.
16. A bus reads through its cartridge at most once to recognize it. Otherwise saving and restoring
    take no longer with a larger one. In an optimized native build, 10,000 of each take under a
    second, and so does making a bus of 1 GiB.
17. No bus copies its cartridge to recognize it, and `Bus.from_list` doesn't copy one of 256 KiB or
    more at all, apart from its last 16 KiB.

## Other rules
- "The builder" in SPEC.md is this package's author. There's one fixed memory map, and callers don't
  draw their own.
- `keypad.KeyCode.of(byte)` refuses only 0, and what it accepts can be passed to `press`.
- The display's cursor moves from the end of the first row to the second, and from the last cell
  back to the first.
- If a device of mine has another method named `look_at_register`, I have to rename that.
