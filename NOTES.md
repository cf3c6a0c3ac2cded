# Notes

## Rules that must always hold
1. A byte that I write to RAM reads back through every mirror, and no other byte changes.
2. I can reach every byte of my cartridge by selecting its bank.
3. No write ever changes my cartridge.
4. Each register access reaches its device exactly once, in order, and nothing else reaches one.
5. An access takes constant time and allocates nothing, even if it switches banks. A hundred
   million of them take seconds.
6. No address, value or bank number that an emulated program comes up with can crash my emulator.
7. The keypad's and the display's registers do what README.md's memory map says, and nothing else.
8. A new bus keeps my devices as I gave them.
9. `Bus.from_list` doesn't copy a cartridge of 256 KiB or more, apart from its last 16 KiB.
10. No byte that I pass to the supplied keypad can crash my emulator, and a press allocates nothing.
11. The count at 7100 is exactly how many keys I can take from 7101 before it gives 0, and they come
    out in the order that they were pressed.

## Other rules
- "The builder" in SPEC.md is this package's author. There's one fixed memory map, and callers don't
  draw their own.
- `keypad.KeyCode.of(byte)` refuses only 0, and what it accepts can be passed to `press`.
- An empty cartridge is accepted, and stands for an empty slot: both windows read as FF.
- The display's cursor moves from the end of the first row to the second, and from the last cell
  back to the first.
- `line` shows control codes as "�", so that a cartridge can't send commands to a terminal.
