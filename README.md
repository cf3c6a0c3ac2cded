# phrasebus
The memory bus of an imaginary electronic phrasebook, as a Stet package for emulators. It routes sixteen-bit addresses to mirrored RAM, a bank-switched cartridge of up to 1 GiB, and a simulated keypad and display. You supply the processor.

Make a project and add the package to it, where DIR is this folder:

```sh
stet new emulator tool empty
cd emulator
stet add DIR local/phrasebus
```

Then put this program, or any other on this page, in src/main.stet, and run `stet run`.

```stet
import local/phrasebus { Bus }
import local/phrasebus/display { Display }
import local/phrasebus/keypad { Keypad }

fn main() {
  var cartridge = List.filled(1 << 20, u8(0))
  cartridge[63 * phrasebus.bank_size] = 'H'
  var bus = Bus.from_list(cartridge, Keypad.new(), Display.new())
  bus.keypad.press('i')

  bus.write(0x7000, 63)                // Select bank 63,
  bus.write(0x7201, bus.read(0x8000))  // and display its first byte.
  bus.write(0x0010, bus.read(0x7101))  // Save a key in RAM,
  bus.write(0x7201, bus.read(0x4010))  // and display it from a mirror.
  Console.print(bus.display.line(0))   // This prints "Hi".
}
```

`Bus.from_list` takes over the cartridge's list, so the cartridge is only in memory once, as long as you don't use the list again. (Below 256 KiB, it copies the list and frees it.) `Bus.new` makes the same bus from any bytes, and copies them. Both keep the devices as you give them, with any keys that are waiting and any text that's displayed.

demo/main.stet is a small phrasebook in three languages to start from. Build it with `stet build demo/main.stet -o tmp/demo`, and run `tmp/demo`.

## The memory map
| Addresses | A read | A write |
|-|-|-|
| 0000–5FFF | 8 KiB of RAM, three times over | Stores the byte |
| 7000, 7001 | The bank number's low and high byte | Sets that byte, and repoints the window at once |
| 7100 | How many keys are waiting | Discards them |
| 7101 | Takes the oldest key, or gives 0 if there's none | Ignored |
| 7200 | The display's cursor, from 0 to 63 | Moves it, unless the value is over 63 |
| 7201 | The cell at the cursor, which then moves on | Sets that cell, and the cursor moves on |
| 7202 | FF | Blanks the display, and moves the cursor to 0 |
| 8000–BFFF | The selected 16 KiB bank of the cartridge | Ignored |
| C000–FFFF | Bank 0 | Ignored |
| Any other | FF | Ignored |

- At power-on, RAM is all zeros and bank 0 is selected.
- A bank number that's out of range doesn't wrap around. Whatever lies beyond the cartridge's end reads as FF, so a cartridge can have any size up to 1 GiB. Making a bus fails for a larger one.
- The keypad keeps 16 keys, whose codes are 1 to 255. Pressing another fails with `Full`.
- `press` takes any byte. 0 isn't a key, so pressing it succeeds and changes nothing, even when 16 keys are waiting.
- The display has two rows of 32 cells. `line(row)` reads one as Latin-1, and `cells` has the bytes.
- To use a keypad or a display of your own, give the bus any type that is a `phrasebus.Device`. The keypad gets all accesses to 7100–71FF, and the display those to 7200–72FF.

## Saving and restoring
`bus.save()` gives the machine's state as bytes, and `bus.restore(bytes)` puts it back. Storing them is up to you. This program prints "Run 1" the first time, "Run 2" the next, and so on. If its save is refused, it says why, exits with 1 and leaves the file as it was.

It only builds once your project may write that file. In package.stet, add the line `may edit machine.save`, indented, under `limits src/main.stet`. If you already have a `may edit` line, add `machine.save` to that.

```stet
import io
import local/phrasebus { Bus }
import local/phrasebus/display { Display }
import local/phrasebus/keypad { Keypad }

fn main() {
  var bus = Bus.from_list(List.filled(1 << 20, u8(0)), Keypad.new(), Display.new())

  // If the save is refused, main logs why and fails here. Carrying on would save over the file,
  // which may be a good save for another cartridge.
  if io.exists("machine.save") { bus.restore(io.read("machine.save")) }

  bus.write(0x0010, bus.read(0x0010) +% 1)  // Count the runs in RAM.

  frame = bus.save()  // Keep one of these for each frame,
  bus.write(0x0010, 0)
  bus.restore(frame)  // and restore it to rewind.

  io.save("machine.save", bus.save())
  Console.print("Run {bus.read(0x0010)}")
}
```

- A save holds all of RAM, the bank number, the waiting keys, and the display's cells and cursor. It doesn't hold the cartridge. With the supplied devices it has 8,315 to 8,331 bytes.
- Saving never fails and changes nothing. Machines with equal cartridges, in the same state, give identical bytes.
- Any bus with an equal cartridge can restore a save, as often as you like. That replaces all that a save holds, so the keys that were waiting are gone.
- Neither is a register access, so no device sees a read or a write.

A restore that fails changes nothing. It fails with the first `phrasebus.RestoreError` that applies:

| Reason | When |
|-|-|
| `:damaged` | The bytes aren't a whole, undamaged save, or their version is unknown |
| `:other_cartridge` | It was saved with another cartridge |
| `:device_refused` | A device refuses its part. The supplied ones refuse an impossible state, such as a cursor of 64, a waiting key of 0 or 17 keys |

A save that's cut short, lengthened at its end or changed in one byte is always refused, and so is a cartridge that differs in size or in one byte. **Wider differences can be missed:**
- Cartridges of one size are told apart by a CRC-64 and a 64-bit hash, XXH64. The hash isn't a CRC, so it makes no difference if they carry their own CRC-64 or CRC-32, of the whole or of any part. Expect it to miss about one accidental difference in 2^64, though that's not guaranteed.
- Wider damage to a save is left to its own CRC-64, which misses about as few accidents. It can't see a block that ends in its own xz CRC-64, in RAM or a device's part, being swapped for another such block.
- Neither is any defense against a save or a cartridge that was made to match on purpose.

**Saves of version 1 have no hash.** They're still restored or refused as they always were, so they can't tell apart cartridges that differ only in blocks that end in their own xz CRC-64, low byte first. Restore one with the right cartridge and save again, and you get a save of version 2, which can. A release of this package that only knows version 1 refuses that as damaged.

### A device that takes part
Make your keypad or display a `phrasebus.Savable` too. The bus has both devices `decode` their parts before it has either `restore`, so if one refuses, neither has changed. A bus with a device that isn't `Savable` has no `save` or `restore`, and otherwise works the same.

```stet
import local/phrasebus { Bus, Device, Savable }
import local/phrasebus/keypad { Keypad }

// A display that's one lamp, with a brightness from 0 to 100.
type Lamp { brightness: u8 }

Lamp is Device {
  fn read(edit self, _register: u8) -> u8 { @brightness }

  fn write(edit self, _register: u8, value: u8) { @brightness = min(value, 100) }
}

Lamp is Savable {
  // Give any number of bytes, and the same ones for the same state.
  fn save(self) -> List<u8> { [@brightness] }

  // Return what `restore` will need, in a type of your choice, or none to refuse the bytes.
  fn decode(self, bytes: [u8]) -> u8? {
    if bytes is [brightness] and brightness <= 100 { brightness } else { none }
  }

  fn restore(edit self, take brightness: u8) { @brightness = brightness }
}

fn main() {
  var bus = Bus.new([], Keypad.new(), Lamp { brightness: 40 })
  save = bus.save()
  bus.write(0x7200, 0)
  bus.restore(save)
  Console.print("{bus.read(0x7200)}")  // This prints "40".
}
```

### Refusing another device's part
**A save doesn't name its devices,** so a device takes any part that its `decode` accepts, whatever wrote it. That lets a keypad of yours take over the supplied one's saves. But it also means that if you press "A" on the supplied keypad, save, and restore that on a bus with the lamp above as its keypad, the lamp's brightness becomes 65.

To refuse a part that your device didn't write, begin its part with a tag of its own, and have `decode` give none without it. The supplied keypad can write any 16 bytes or fewer that have no 0, and the supplied display always writes 65. So put a 0 in a keypad's tag, and give a display's part another size. The supplied ones then refuse your part too.

```stet
import local/phrasebus { Bus, Device, Savable }
import local/phrasebus/display { Display }
import local/phrasebus/keypad { Keypad }

type Lamp { brightness: u8 }

Lamp is Device {
  fn read(edit self, _register: u8) -> u8 { @brightness }

  fn write(edit self, _register: u8, value: u8) { @brightness = min(value, 100) }
}

const tag: [u8; 5] = [0, 'L', 'A', 'M', 'P']

Lamp is Savable {
  fn save(self) -> List<u8> { concat([tag, [@brightness]]) }

  fn decode(self, bytes: [u8]) -> u8? {
    part = try bytes.strip_prefix(tag)
    if part is [brightness] and brightness <= 100 { brightness } else { none }
  }

  fn restore(edit self, take brightness: u8) { @brightness = brightness }
}

fn main() {
  var supplied = Bus.new([], Keypad.new(), Display.new())
  supplied.keypad.press('A')

  var bus = Bus.new([], Lamp { brightness: 40 }, Display.new())
  bus.restore(bus.save())  // It takes its own part,
  bus.restore(supplied.save()) catch reason {
    Console.print("{reason}")  // but this prints "a device refused its part of the save".
  }
}
```

### A save's layout
Numbers are unsigned, with the low byte first. Both checksums are the CRC-64 that xz uses, and the hash is XXH64 with a seed of 0.

| Offset | Bytes | What it holds |
|-|-|-|
| 0 | 7 | "PHRSBUS" in ASCII |
| 7 | 1 | The version, which is 2 |
| 8 | 8 | K, the size of the keypad's part |
| 16 | 8 | D, the size of the display's part |
| 24 | 8 | The cartridge's size |
| 32 | 8 | The cartridge's checksum |
| 40 | 2 | The bank number |
| 42 | 8,192 | RAM |
| 8,234 | K | The keypad's part. The supplied one gives its waiting keys, oldest first |
| 8,234 + K | D | The display's part. The supplied one gives its 64 cells, and then its cursor |
| 8,234 + K + D | 8 | The cartridge's hash |
| 8,242 + K + D | 8 | The checksum of all the bytes before it |

A save of version 1 leaves out the cartridge's hash, so its last checksum is at 8,234 + K + D.

## Looking at an address
`bus.look(address)` is for a debugger. It gives the byte that a read would give just then, or none where there's no byte to show. It works on any bus, changes nothing, never fails, takes constant time and allocates nothing. This program prints one row of a memory view.

```stet
import local/phrasebus { Bus }
import local/phrasebus/display { Display }
import local/phrasebus/keypad { Keypad }

fn main() {
  var cartridge = List.filled(phrasebus.bank_size, u8(0))
  cartridge.extend([0x48, 0x69, 0x00, 0xff])  // Bank 1 has just these bytes.
  bus = Bus.from_list(cartridge, Keypad.new(), Display.new())

  var row = "8000:"
  for address in 0x8000..0x8008 {
    shown = bus.look(u16(address), bank: 1)  // Leave the bank out to see the selected one.
    row.add(if shown is some(byte) { " {byte.hex(2).upper_ascii()}" } else { " --" })
  }

  Console.print(row)  // This prints "8000: 48 69 00 FF -- -- -- --".
}
```

| Addresses | A look |
|-|-|
| 0000–5FFF | The byte in RAM |
| 7000, 7001 | The selected bank number's low and high byte |
| 7100 | How many keys are waiting |
| 7101 | The oldest key, which stays waiting, or 0 if no key is waiting |
| 7200 | The display's cursor |
| 7201 | The cell at the cursor, which doesn't move |
| 8000–BFFF | The byte in the named bank, or else in the selected one. None beyond the cartridge's end |
| C000–FFFF | The byte in bank 0. None beyond the cartridge's end |
| Any other, including 7202 | None |

- You can name any bank from 0000 to FFFF. That doesn't select it, and makes no difference outside 8000–BFFF.
- A look isn't a register access, so no device sees a read. A device of your own gives none at all of its addresses, unless you add `fn look_at_register(self, register: u8) -> u8?` beside its `read` and `write`. That should give what `read` would, or none.

## Speed
An address's top three bits index a table of eight pages, and switching banks rewrites two of its entries. A read of memory is one addition and one range test, and is inlined in your code. The bus needs about 16 KiB beyond the cartridge.

bench/session.stet times an emulator's session over a 16 MiB cartridge, and says how to run it. Most of its time goes on the made-up processor's own branches, and on waiting for cartridge bytes that aren't in the cache. test/hundred_million.stet times three simpler loads over 4 MiB. On one core, they took about:

| Accesses | Time | Peak memory |
|-|-|-|
| A billion in the session, live | 8 s | 16.4 MB |
| A billion in the session, replayed | 5 s | 17.7 MB |
| 100 million reads at random addresses | 0.13 s | |
| 100 million to code, data and a few registers | 0.5 s | |
| 100 million, with a bank switch before each read | 0.5 s | |

Registers and unmapped addresses take a slower path. So do the last 16 KiB of a cartridge of 256 KiB or more that was given to `Bus.from_list`, which take about twice as long to read.

Making a bus goes through the cartridge once, for its checksum and its hash. No save or restore reads it again. **In an optimized native build,** making a bus of 1 GiB takes under a second, and so do 10,000 saves and 10,000 restores. In test/optimized.sh, `Bus.from_list` took about 0.2 s and `Bus.new` 0.4 s, and the saves and restores took about 10 ms, with 1 MiB or 1 GiB. A build that isn't optimized, as from `stet run`, takes nearly a second for those, and several seconds to make a bus of 1 GiB.

**Saving, restoring and making a bus are far slower in JavaScript,** even in a release, and those limits don't hold there. 10,000 saves and 10,000 restores took 4 to 7 s, and making a bus took about 1 s for 64 MiB. If that matters, build for Wasm instead, with `stet release --lib wasm`. There each took under 0.1 s.

## What's proved
Of reads, writes and presses, with the supplied keypad and display:
- A byte that's written to RAM reads back through every mirror until it's next written, whatever reads, other writes, bank switches and key presses come between. A byte that was never written reads as 0.
- After any of those, selecting a cartridge byte's bank and reading the window gives that byte as it was supplied. No access changes ROM, and none changes the bank but a write to 7000 or 7001.
- The fixed window shows bank 0. Unmapped addresses, and those beyond the cartridge's end, read as FF.
- A cartridge is refused exactly when it's over 1 GiB. Otherwise the new bus has bank 0 selected, and its devices are as they were given.
- An access to a device's addresses reaches that device exactly once before it returns, with the right register and value, and a read gives the device's answer. No other access reaches a device.
- The supplied keypad's and display's registers do what the memory map says, and nothing else. The unused ones read as FF and ignore writes.
- Pressing a key from 1 to 255 fails exactly when 16 are waiting, and then changes nothing. Pressing 0 always succeeds, and changes nothing.
- The count at 7100 is exactly how many keys you can take from 7101 before it gives 0. They come out in the order that they were pressed.
- `line` gives its row's 32 cells as Latin-1, with "�" for each control code. Nothing that's on the display can make it panic.
- A read, a write or a press of any byte always finishes, and never panics, allocates or frees.

Of saving and restoring, with the supplied keypad and display:
- Any bus with an equal cartridge restores a save. Any reads, writes and presses then give just what they'd have given on the bus that was saved, and leave the same on the display. That holds for a save of version 1 too.
- Saving, and restoring any bytes, always finish and never panic. A restore that fails changes nothing, and no restore changes the cartridge.
- Buses with equal cartridges, RAM, bank numbers, waiting keys and displays give identical saves, of version 2 and at most 8,400 bytes.
- A restore fails exactly when the save's mark, version, sizes or checksum is wrong, when the cartridge's size, checksum or (in version 2) hash differs, or when a device's state is impossible. It gives the first of those reasons.
- A save that's cut short, lengthened at its end or changed in one byte is refused as damaged. One whose cartridge differs in size or in just one byte is refused for that. So is a new save whose cartridge has another hash. Wider differences aren't always caught, and that cartridges with their own checksums get different hashes is only tested.

Of looking, with the supplied keypad and display:
- With no bank named, any byte that a look gives is the one that a read would give just then. Where it gives none, a read gives FF.
- A look gives none exactly where its table above says so.
- After any reads, writes and presses, naming a cartridge byte's bank shows that byte as it was supplied. Naming a bank makes no difference outside 8000–BFFF.
- A look always finishes, and never panics, allocates or frees.
- A look leaves the selected bank and the devices as they were, since the compiler doesn't let it edit the bus.

The claims on one call are beside its code, and those on several calls are in proved.stet.

### Where the proofs stop
- Nothing is proved about a device of your own. It could panic, allocate, never return or leave something out of its save. During a look, it could show the wrong byte, or change something outside the bus through a port.
- Two rules are proved with stand-in devices that log their calls: that an access reaches its device exactly once, and that a restore isn't a register access.
- "Never panics" doesn't cover running out of memory, and saving allocates.
- That an access, a press or a look never allocates or frees is checked by the compiler in this package's native build, and not in your program or in JavaScript.
- An access, a press or a look is proved to finish, but not within any number of steps.

To check your own native program and devices, put `claim terminates`, `claim never panics` and `claim never allocates` on a function of yours that reads and writes the bus, and run `stet prove`.

## What's only tested
- **Constant time.** test/constant_work.sh counts the work of reading and writing every address under four banks, and of looking at them, and expects exactly the same count for small cartridges as for one of 256 MiB. That leaves out the cache, so scattered reads of a large cartridge still take longer.
- **Speed.** test/hundred_million.stet gives each hundred million accesses 10 seconds, on a bus from each of `Bus.new` and `Bus.from_list`.
- **The cost of saves.** test/optimized.sh gives 10,000 saves and 10,000 restores one second, with 1 MiB and with 1 GiB, on a bus that's made each way. It gives making each of those one second too, at the best of three tries. That's all in an optimized native build.
- **Cartridges that carry their own checksums.** test/unit/languages.tests tries generated pairs, with three kinds of CRC-64 and two of CRC-32, of parts or of the whole.
- **Saves with devices of your own.** test/unit/own_devices.tests tries parts of up to 128 KiB, a refusal by either device, and one that takes over the supplied keypad's part.
- **Looks with devices of your own.** test/unit/looks.tests tries one that shows its registers, and one that doesn't.
- **This page's examples.** test/readme.sh runs them. It runs the one that saves to a file several times, with another cartridge and a damaged file too, and proves that it fails and saves nothing after any refusal.
- **Memory.** test/unit/memory.tests counts the bytes that making a bus allocates. `Bus.from_list` gets 17 KiB for a cartridge of 256 KiB or more, and `Bus.new` gets that and one copy of the cartridge.

Tests also compare the bus with a plain version on generated accesses, looks, saves and restores, and through the benchmark's session, compare the keypad with a plain list, and read every byte of a 1 GiB cartridge and look into each of its banks. The times and peak memory under Speed were measured by hand, and no test holds the bus to them.

## What's checked at run time
A row for `line` has to be 0 or 1. Where the compiler can't prove that of your call, it's checked there, and a bad one panics.
