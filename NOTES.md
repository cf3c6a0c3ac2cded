# Notes

## Open questions
None.

## Rules that must always hold
1. A byte that I write to RAM reads back through every mirror, and no other byte changes.
2. I can reach every byte of my cartridge by selecting its bank.
3. No write or restore ever changes my cartridge.
4. Each register access reaches its device exactly once, in order, and nothing else reaches one.
5. An access takes constant time and allocates nothing, even if it switches banks. A hundred
   million of them take seconds.
6. No address, value or bank number that an emulated program comes up with can crash my emulator.
7. The keypad's and the display's registers do what README.md's memory map says, and nothing else.
8. A new bus keeps my devices as I gave them.
9. `Bus.from_list` doesn't copy a cartridge of 256 KiB or more, apart from its last 16 KiB.
10. No byte that I pass to the supplied keypad can crash my emulator, and a press allocates nothing.
11. The count at 7100 is exactly how many keys I can take from 7101 before it gives 0, and they come
    out in the order that they were pressed.
12. After I restore a save, every sequence of reads, writes and presses gives just what it would
    have given when I saved.
13. A restore that fails changes nothing, in either device. With the supplied devices, no bytes that
    I give it, of any version, can crash my emulator.
14. Saving never fails and changes nothing. Neither saving nor restoring is a register access.
15. Two machines with equal cartridges, in the same state, give identical saves. With the supplied
    devices, a save has at most 8,400 bytes.
16. A restore always refuses a save that's cut short, lengthened or changed in one byte, then one
    whose cartridge differs in size or in one byte, and then one that describes an impossible state.
17. A bus reads through its cartridge at most once to recognize it, and doesn't copy it for that.
    Otherwise saving and restoring take no longer with a larger one. In an optimized native build,
    10,000 of each take under a second, and so does making a bus of 1 GiB.
18. A device that can't be saved still works on a bus.
19. With no bank named, any byte that a look gives is the one that a read of that address would give
    just then.
20. I can see every byte of my cartridge by naming its bank, and the selected bank stays as it was.
    Naming a bank makes no difference outside 8000–BFFF.
21. Outside the devices' registers, a look gives none exactly at an unmapped address, and where a
    window lies beyond the cartridge's end.
22. A look changes nothing, and isn't a register access. It works on any bus, whatever its devices.
23. A look never fails, takes constant time and allocates nothing.
24. Carrying its own CRC-64 or CRC-32, of the whole or of any part, doesn't make another cartridge
    take a new save.
25. A save of version 1 still restores with its cartridge, and is refused only where it always was.
    Saving again gives version 2.

## Other rules
- "The builder" in SPEC.md is this package's author. There's one fixed memory map, and callers don't
  draw their own.
- `keypad.KeyCode.of(byte)` refuses only 0, and what it accepts can be passed to `press`.
- An empty cartridge is accepted, and stands for an empty slot: both windows read as FF.
- The display's cursor moves from the end of the first row to the second, and from the last cell
  back to the first.
- `line` shows control codes as "�", so that a cartridge can't send commands to a terminal.
- What my own device does during a look is my business, and so is renaming a method of mine whose
  name clashes with `look_at_register`.
