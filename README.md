# phrasebus
The memory bus of an imaginary electronic phrasebook, as a Stet package for emulators. It routes sixteen-bit addresses to mirrored RAM, a bank-switched cartridge of up to 1 GiB, and a simulated keypad and display. You supply the processor.

Add it with `stet add DIR local/phrasebus`, where DIR is this folder.

```stet
import local/phrasebus { Bus }
import local/phrasebus/display { Display }
import local/phrasebus/keypad { Keypad }

fn main() {
  var cartridge = List.filled(1 << 20, u8(0))
  cartridge[63 * phrasebus.bank_size] = 'H'
  var bus = Bus.from_list(cartridge, Keypad.new(), Display.new())
  bus.keypad.press('i')

  bus.write(0x7000, 63)                // Select bank 63,
  bus.write(0x7201, bus.read(0x8000))  // and display its first byte.
  bus.write(0x0010, bus.read(0x7101))  // Save a key in RAM,
  bus.write(0x7201, bus.read(0x4010))  // and display it from a mirror.
  Console.print(bus.display.line(0))   // This prints "Hi".
}
```

`Bus.from_list` takes over the cartridge's list, so the cartridge is only in memory once, as long as you don't use the list again. (Below 256 KiB, it copies the list and frees it.) `Bus.new` makes the same bus from any bytes, and copies them. Both keep the devices as you give them, with any keys that are waiting and any text that's displayed.

demo/main.stet is a small phrasebook in three languages to start from. Build it with `stet build demo/main.stet -o tmp/demo`, and run `tmp/demo`.

## The memory map
| Addresses | A read | A write |
|-|-|-|
| 0000–5FFF | 8 KiB of RAM, three times over | Stores the byte |
| 7000, 7001 | The bank number's low and high byte | Sets that byte, and repoints the window at once |
| 7100 | How many keys are waiting | Discards them |
| 7101 | Takes the oldest key, or gives 0 if there's none | Ignored |
| 7200 | The display's cursor, from 0 to 63 | Moves it, unless the value is over 63 |
| 7201 | The cell at the cursor, which then moves on | Sets that cell, and the cursor moves on |
| 7202 | FF | Blanks the display, and moves the cursor to 0 |
| 8000–BFFF | The selected 16 KiB bank of the cartridge | Ignored |
| C000–FFFF | Bank 0 | Ignored |
| Any other | FF | Ignored |

- At power-on, RAM is all zeros and bank 0 is selected.
- A bank number that's out of range doesn't wrap around. Whatever lies beyond the cartridge's end reads as FF, so a cartridge can have any size up to 1 GiB. Making a bus fails for a larger one.
- The keypad keeps 16 keys, whose codes are 1 to 255. Pressing another fails with `Full`.
- `press` takes any byte. 0 isn't a key, so pressing it succeeds and changes nothing, even when 16 keys are waiting.
- The display has two rows of 32 cells. `line(row)` reads one as Latin-1, and `cells` has the bytes.
- To use a keypad or a display of your own, give the bus any type that is a `phrasebus.Device`. The keypad gets all accesses to 7100–71FF, and the display those to 7200–72FF.

## Speed
An address's top three bits index a table of eight pages, and switching banks rewrites two of its entries. A read of memory is one addition and one range test, and is inlined in your code. The bus needs about 16 KiB beyond the cartridge.

bench/session.stet times an emulator's session over a 16 MiB cartridge, and says how to run it. Most of its time goes on the made-up processor's own branches, and on waiting for cartridge bytes that aren't in the cache. test/hundred_million.stet times three simpler loads over 4 MiB. On one core, they took about:

| Accesses | Time | Peak memory |
|-|-|-|
| A billion in the session, live | 8 s | 16.4 MB |
| A billion in the session, replayed | 5 s | 17.7 MB |
| 100 million reads at random addresses | 0.13 s | |
| 100 million to code, data and a few registers | 0.5 s | |
| 100 million, with a bank switch before each read | 0.5 s | |

Registers and unmapped addresses take a slower path. So do the last 16 KiB of a cartridge of 256 KiB or more that was given to `Bus.from_list`, which take about twice as long to read.

## What's proved
- A byte that's written to RAM reads back through every mirror until it's next written, whatever reads, other writes, bank switches and key presses come between. A byte that was never written reads as 0.
- After any of those, selecting a cartridge byte's bank and reading the window gives that byte as it was supplied. No access changes ROM, and only a write to 7000 or 7001 changes the bank.
- The fixed window shows bank 0. Unmapped addresses, and those beyond the cartridge's end, read as FF.
- A cartridge is refused exactly when it's over 1 GiB. Otherwise the new bus has bank 0 selected, and its devices are as they were given.
- An access to a device's addresses reaches that device exactly once before it returns, with the right register and value, and a read gives the device's answer. No other access reaches a device.
- The supplied keypad's and display's registers do what the memory map says, and nothing else. The unused ones read as FF and ignore writes.
- Pressing a key from 1 to 255 fails exactly when 16 are waiting, and then changes nothing. Pressing 0 always succeeds, and changes nothing.
- The count at 7100 is exactly how many keys you can take from 7101 before it gives 0. They come out in the order that they were pressed.
- `line` gives its row's 32 cells as Latin-1, with "�" for each control code. Nothing that's on the display can make it panic.
- With the supplied keypad and display, a read, a write or a press of any byte always finishes, and never panics, allocates or frees.

The claims on one call are beside its code, and those on several calls are in proved.stet.

### Where the proofs stop
- "Exactly once" is proved with devices that log their calls, and the rest with the supplied ones. Nothing is proved about a device of your own, which could panic, allocate or never return.
- That an access leaves the heap alone is checked by the compiler in this package's native build, and not in your program or in JavaScript.
- An access is proved to finish, but not within any number of steps.

To check your own native program and devices, put `claim terminates`, `claim never panics` and `claim never allocates` on a function of yours that reads and writes the bus, and run `stet prove`.

## What's only tested
- **Constant time.** test/constant_work.sh counts the work of reading and writing every address under four banks, and expects exactly the same count for small cartridges as for one of 256 MiB. That leaves out the cache, so scattered reads of a large cartridge still take longer.
- **Speed.** test/hundred_million.stet gives each hundred million accesses 10 seconds, on a bus from each of `Bus.new` and `Bus.from_list`.
- **Memory.** tests/memory.tests counts the bytes that making a bus allocates. `Bus.from_list` gets 17 KiB for a cartridge of 256 KiB or more, and `Bus.new` gets that and one copy of the cartridge.

Tests also compare the bus with a plain version on generated accesses and through the benchmark's session, compare the keypad with a plain list, and read every byte of a 1 GiB cartridge. The times and peak memory under Speed were measured by hand, and no test holds the bus to them.

## What's checked at run time
A row for `line` has to be 0 or 1. Where the compiler can't prove that of your call, it's checked there, and a bad one panics.
