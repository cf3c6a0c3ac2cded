# Notes

## Open questions
- SPEC.md says that "the builder" draws the memory map. That's taken to mean whoever builds this
  package, so there's one map, the phrasebook's, and callers can't draw another.
- Should `press` ignore a key of 0, or fail? Today it's the caller's mistake, and panics, since a
  read of 7101 gives 0 for no key. So an emulator that passes on a terminal's bytes untested stops
  at Ctrl-Space. README.md warns of it.

## Rules that must always hold
1. A byte that I write to RAM reads back through every mirror, and no other byte changes.
2. I can reach every byte of my cartridge by selecting its bank.
3. No write ever changes my cartridge.
4. Each register access reaches its device exactly once, in order, and nothing else reaches one.
5. An access takes constant time and allocates nothing, even if it switches banks. A hundred
   million of them take seconds.
6. No address, value or bank number that an emulated program comes up with can crash my emulator.
7. The keypad's and the display's registers do what README.md's memory map says, and nothing else.
8. A new bus keeps my devices as I gave them.
9. `Bus.from_list` doesn't copy a cartridge of 256 KiB or more, apart from its last 16 KiB.

## Other rules
- An empty cartridge is accepted, and stands for an empty slot: both windows read as FF.
- The display's cursor moves from the end of the first row to the second, and from the last cell
  back to the first.
- `line` shows control codes as "�", so that a cartridge can't send commands to a terminal.
