# phrasebus
This Stet package is the memory bus of an imaginary electronic phrasebook, for anyone who is writing an emulator of it. It routes sixteen-bit addresses to mirrored RAM, a bank-switched cartridge of up to 1 GiB, and a simulated keypad and display. It can also save and restore the machine, and let a debugger look at any address. You supply the processor.

## Getting started
Make a project and add the package to it, where DIR is this folder:

```sh
stet new emulator tool empty
cd emulator
stet add DIR local/phrasebus
```

Then put this program, or any other on this page, in src/main.stet, and run `stet run`.

```stet
import local/phrasebus { Bus }
import local/phrasebus/display { Display }
import local/phrasebus/keypad { Keypad }

fn main() {
  var cartridge = List.filled(1 << 20, u8(0))
  cartridge[63 * phrasebus.bank_size] = 'H'
  var bus = Bus.from_list(cartridge, Keypad.new(), Display.new())
  bus.keypad.press('i')

  bus.write(0x7000, 63)                // Select bank 63,
  bus.write(0x7201, bus.read(0x8000))  // and display its first byte.
  bus.write(0x0010, bus.read(0x7101))  // Save a key in RAM,
  bus.write(0x7201, bus.read(0x4010))  // and display it from a mirror.
  Console.print(bus.display.line(0))   // This prints "Hi".
}
```

`Bus.from_list` takes over the cartridge's list, so the cartridge is only in memory once, as long as you don't use the list again. (Below 256 KiB, it copies the list and frees it.) `Bus.new` makes the same bus from any bytes, and copies them. Both keep the devices as you give them, with any waiting keys and displayed text.

demo/main.stet is a small phrasebook in three languages to start from. To see it, run `stet run demo/main.stet` in this folder.

## The memory map
| Addresses | A read | A write | A debugger's look |
|-|-|-|-|
| 0000–5FFF | 8 KiB of RAM, three times over | Stores the byte | As a read |
| 7000, 7001 | The bank number's low and high byte | Sets that byte, and repoints the window at once | As a read |
| 7100 | How many keys are waiting | Discards them | As a read |
| 7101 | Takes the oldest key, or gives 0 if there's none | Ignored | As a read, but the key stays |
| 7200 | The display's cursor, from 0 to 63 | Moves it, unless the value is over 63 | As a read |
| 7201 | The cell at the cursor, which then moves on | Sets that cell, and the cursor moves on | As a read, but the cursor stays |
| 7202 | FF | Blanks the display, and moves the cursor to 0 | None |
| 8000–BFFF | The selected 16 KiB bank of the cartridge | Ignored | The named bank, or else the selected one |
| C000–FFFF | Bank 0 | Ignored | As a read |
| Any other | FF | Ignored | None |

- At power-on, RAM is all zeros and bank 0 is selected.
- A cartridge can have any size up to 1 GiB, and an empty one stands for an empty slot. Making a bus fails for a larger one.
- Beyond the cartridge's end, either window reads as FF and a look gives none. A bank number that's out of range doesn't wrap around.
- The keypad keeps 16 keys, whose codes are 1 to 255. Pressing another fails with `Full`, and changes nothing.
- `press` takes any byte. 0 isn't a key, so pressing it succeeds and changes nothing, even when 16 keys are waiting.
- The display has two rows of 32 cells, and `cells` has their bytes. `line(row)` reads a row as Latin-1, with "�" for each control code.
- A row has to be 0 or 1. Where the compiler can't prove that of your call, it's checked at run time, and a bad one panics.

## Saving and restoring
`bus.save()` gives the machine's state as bytes, and `bus.restore(bytes)` puts it back. Storing them is up to you. This program prints "Run 1" the first time, "Run 2" the next, and so on. If its save is refused, it says why, exits with 1 and leaves the file as it was.

It only builds once your project may write that file. In package.stet, add the line `may edit machine.save`, indented, under `limits src/main.stet`. If you already have a `may edit` line, add `machine.save` to that.

```stet
import io
import local/phrasebus { Bus }
import local/phrasebus/display { Display }
import local/phrasebus/keypad { Keypad }

fn main() {
  var bus = Bus.from_list(List.filled(1 << 20, u8(0)), Keypad.new(), Display.new())

  // If the save is refused, main logs why and fails here. Carrying on would save over the file,
  // which may be a good save for another cartridge.
  if io.exists("machine.save") { bus.restore(io.read("machine.save")) }

  bus.write(0x0010, bus.read(0x0010) +% 1)  // Count the runs in RAM.

  frame = bus.save()  // Keep one of these for each frame,
  bus.write(0x0010, 0)
  bus.restore(frame)  // and restore it to rewind.

  io.save("machine.save", bus.save())
  Console.print("Run {bus.read(0x0010)}")
}
```

A save holds all of RAM, the bank number, the waiting keys, and the display's cells and cursor, but not the cartridge. With the supplied devices it has 8,315 to 8,331 bytes. Saving never fails and changes nothing.

Any bus with an equal cartridge can restore a save, as often as you like. That replaces all that a save holds, so the keys that were waiting are gone. A restore that fails changes nothing, and gives the first `phrasebus.RestoreError` that applies:

| Reason | When |
|-|-|
| `:damaged` | The bytes aren't a whole, undamaged save, or their version is unknown |
| `:other_cartridge` | It was saved with another cartridge |
| `:device_refused` | A device refuses its part. The supplied ones refuse an impossible state, such as a cursor of 64, a waiting key of 0 or 17 keys |

These checks rest on checksums, so [they can miss some differences](#what-a-restore-can-miss).

## Looking at an address
`bus.look(address)` gives a debugger the byte that a read would give just then, or none where the memory map has no byte to show. It works on any bus, changes nothing and never fails. You can also name any bank from 0000 to FFFF, which doesn't select it. This program prints one row of a memory view.

```stet
import local/phrasebus { Bus }
import local/phrasebus/display { Display }
import local/phrasebus/keypad { Keypad }

fn main() {
  var cartridge = List.filled(phrasebus.bank_size, u8(0))
  cartridge.extend([0x48, 0x69, 0x00, 0xff])  // Bank 1 has just these bytes.
  bus = Bus.from_list(cartridge, Keypad.new(), Display.new())

  var row = "8000:"
  for address in 0x8000..0x8008 {
    shown = bus.look(u16(address), bank: 1)  // Leave the bank out to see the selected one.
    row.add(if shown is some(byte) { " {byte.hex(2).upper_ascii()}" } else { " --" })
  }

  Console.print(row)  // This prints "8000: 48 69 00 FF -- -- -- --".
}
```

## Speed
A read, a write or a look takes constant time, even if it switches banks, and the bus needs about 16 KiB beyond the cartridge. Reads of memory are inlined in your code. Registers and unmapped addresses take a slower path, and so do the last 16 KiB of a cartridge of 256 KiB or more that was given to `Bus.from_list`, which take about twice as long to read. Making a bus goes through the cartridge once, and no save or restore reads it again.

These times were measured by hand, on one core. **They and the limits are for an optimized native build,** as from `stet build`.

| Job | It took about | Its limit |
|-|-|-|
| 100 million accesses over 4 MiB | 0.13 s for random reads, and 0.5 s with registers or bank switches | 10 s |
| A billion accesses in bench/session.stet, over 16 MiB | 8 s live and 5 s replayed, in under 18 MB | |
| Making a bus of 1 GiB | 0.2 s by `from_list`, and 0.4 s by `new` | 1 s |
| 10,000 saves and 10,000 restores, with any cartridge | 10 ms | 1 s |

A build that isn't optimized, as from `stet run`, takes several seconds to make that bus, and nearly a second for those saves and restores.

**Saving, restoring and making a bus are far slower in JavaScript,** even in a release. The saves and restores took 4 to 7 s, and making a bus of 64 MiB took about 1 s. If that matters, build for Wasm with `stet release --lib wasm`, where each took under 0.1 s.

## What's proved
`stet prove` proves each sentence below for every input, with the supplied keypad and display. The names after it are the functions that carry its claims. A method of `Bus`, `Keypad` or `Display` is in that type's own file, `Step.run` is in proved.stet, and the rest are in a file that their heading names.

**RAM and the cartridge** (proved/ram.stet and proved/rom.stet)
- A byte that's written to RAM reads back through every mirror until it's next written, whatever reads, other writes, bank switches and presses come between. One that was never written reads as 0. (`write_then_read`, `run_then_read_ram`)
- After any of those, selecting a cartridge byte's bank and reading the window gives that byte as it was supplied. (`run_then_read_rom`)
- No access changes ROM, and only a write to 7000 or 7001 changes the bank. The fixed window shows bank 0. Unmapped addresses, and those beyond the cartridge's end, read as FF. (`Bus.read`, `Bus.write`)
- A cartridge is refused exactly when it's over 1 GiB. Otherwise the new bus has bank 0 selected, and its devices as they were given. (`Bus.new`, `Bus.from_list`)
- A read, a write or a press of any byte always finishes, and never panics, allocates or frees. (`Step.run`)

**Devices** (proved/devices.stet and proved/keys.stet)
- An access to a device's addresses reaches it exactly once before returning, with the right register and value, and a read gives its answer. No other access reaches a device, and nor does a restore count as one. This is proved with stand-ins that log their calls. (`witness_read`, `witness_write`, `witness_restore`)
- The devices' registers do what the memory map says, and nothing else. (`read` and `write` of `Keypad` and `Display`, `read_matches_device`, `write_matches_device`)
- A press fails exactly when it would be a 17th waiting key. That press, or one of 0, changes nothing. (`Keypad.press`)
- The count at 7100 is exactly how many keys you can take from 7101 before it gives 0, and they come out in the order that they were pressed. (`count_then_take_keys`, `press_then_take_keys`)
- `line` shows its row's 32 cells as described above, and nothing on the display can make it panic. (`Display.line`, and its file's `must not panic`)

**Saves** (proved/saves.stet and proved/refusals.stet)
- Any bus with an equal cartridge restores a save of either version. Any reads, writes and presses then give just what they'd have given on the saved bus, and leave the same on the display. (`restore_then_compare`, `restore_old_save`)
- Buses with equal cartridges, RAM, bank numbers, waiting keys and displays give identical saves, of version 2 and at most 8,400 bytes. (`saves_match`, `save_any`)
- Saving, and restoring any bytes, always finish and never panic. A restore that fails changes nothing, and none changes the cartridge. (`save_any`, `restore_any`)
- A restore fails exactly when the save's mark, version, sizes or checksum is wrong, when the cartridge's size, checksum or (in version 2) hash differs, or when a device's state is impossible. It gives the first of those reasons. (`restore_any`, `swap_hash_then_restore`)
- A save that's cut short, lengthened at its end or changed in one byte is refused as damaged. (`resize_then_restore`, `change_then_restore`)
- A save whose cartridge differs in size or in just one byte is refused for that. (`swap_cartridge_then_restore`, `swap_cartridge_then_restore_old`)

**Looks** (proved/looks.stet)
- With no bank named, any byte that a look gives is the one that a read would give just then. Where it gives none, a read gives FF. (`look_then_read`)
- A look gives none exactly where the memory map says so. (`Bus.look`, `look_anywhere`)
- After any reads, writes and presses, naming a cartridge byte's bank shows that byte as it was supplied. (`run_then_look`)
- Naming a bank makes no difference outside 8000–BFFF. A look always finishes, and never panics, allocates or frees. The compiler doesn't let it edit the bus. (`look_anywhere`)

### Where the proofs stop
- Nothing is proved about a device of your own. It could panic, allocate, never return or leave something out of its save. During a look, it could show the wrong byte, or change something outside the bus through a port.
- "Never panics" doesn't cover running out of memory, and saving allocates.
- "Never allocates or frees" is checked by the compiler in this package's native build, and not in your program or in JavaScript.
- "Always finishes" doesn't mean within any number of steps.

To check your own native program and devices, put `claim terminates`, `claim never panics` and `claim never allocates` on a function of yours that reads and writes the bus, and run `stet prove`.

## What's only tested
`stet test --scripts` runs all of these.
- **Constant time.** test/constant_work.sh counts the work of reading, writing and looking at every address under four banks, and expects the same count for small cartridges as for one of 256 MiB. That leaves out the cache, so scattered reads of a large cartridge still take longer.
- **The time limits.** test/hundred_million.stet and test/optimized.sh hold buses made each way to the limits under Speed, but not to the measured times. Making a bus gets the best of three tries.
- **Memory.** test/unit/memory.tests lets `Bus.from_list` allocate 17 KiB for a cartridge of 256 KiB or more, and `Bus.new` that and one copy of the cartridge.
- **Telling apart cartridges that carry their own checksums.** test/unit/languages.tests tries generated pairs, with three kinds of CRC-64 and two of CRC-32.
- **Devices of your own.** test/unit/own_devices.tests tries parts of up to 128 KiB, a refusal by either device, and taking over the supplied keypad's part. test/unit/looks.tests tries a device that shows its registers, and one that doesn't.
- **This page's examples.** test/readme.sh runs them in a new project. It also proves that the one that saves to a file fails, and saves nothing, after any refusal.

Other tests compare the bus and the keypad with plain versions on generated steps, and read every byte of a 1 GiB cartridge.

## Devices of your own
Any type that is a `phrasebus.Device` can be the keypad, which gets all accesses to 7100–71FF, or the display, which gets those to 7200–72FF. A look, a save or a restore isn't an access, so no device sees a read or a write from one.

- **To show its registers to a look,** add `fn look_at_register(self, register: u8) -> u8?` beside its `read` and `write`. That should give what `read` would, or none. Without it, a look gives none at all of the device's addresses.
- **To save it,** make it a `phrasebus.Savable` too. The bus has both devices `decode` their parts before it has either `restore`, so if one refuses, neither has changed. A bus with a device that isn't `Savable` has no `save` or `restore`, and otherwise works the same.

```stet
import local/phrasebus { Bus, Device, Savable }
import local/phrasebus/display { Display }
import local/phrasebus/keypad { Keypad }

// A device that's one lamp, with a brightness from 0 to 100.
type Lamp { brightness: u8 }

Lamp is Device {
  fn read(edit self, _register: u8) -> u8 { @brightness }

  fn write(edit self, _register: u8, value: u8) { @brightness = min(value, 100) }
}

const tag: [u8; 5] = [0, 'L', 'A', 'M', 'P']

Lamp is Savable {
  // Give any number of bytes, and the same ones for the same state.
  fn save(self) -> List<u8> { concat([tag, [@brightness]]) }

  // Return what `restore` will need, in a type of your choice, or none to refuse the bytes.
  fn decode(self, bytes: [u8]) -> u8? {
    part = try bytes.strip_prefix(tag)
    if part is [brightness] and brightness <= 100 { brightness } else { none }
  }

  fn restore(edit self, take brightness: u8) { @brightness = brightness }
}

fn main() {
  var bus = Bus.new([], Lamp { brightness: 40 }, Display.new())
  save = bus.save()
  bus.write(0x7100, 0)
  bus.restore(save)
  Console.print("{bus.read(0x7100)}")  // This prints "40".

  var supplied = Bus.new([], Keypad.new(), Display.new())
  supplied.keypad.press('A')
  bus.restore(supplied.save()) catch reason {
    Console.print("{reason}")  // This prints "a device refused its part of the save".
  }
}
```

**A save doesn't name its devices,** so a device takes any part that its `decode` accepts, whatever wrote it. That lets a keypad of yours take over the supplied one's saves. But without its tag, this lamp would take the waiting "A" as a brightness of 65.

The supplied keypad can write any 16 bytes or fewer that have no 0, and the supplied display always writes 65 bytes. So put a 0 in a keypad's tag, and give a display's part another size. The supplied ones then refuse your part too.

## Saves in detail
### What a restore can miss
A restore is proved to catch another length or one changed byte, in a save or its cartridge. **Wider differences can be missed:**
- Cartridges are told apart by a checksum and a hash. The hash isn't a CRC, so it makes no difference if they carry their own CRC-64 or CRC-32, of the whole or of any part. Expect it to miss about one accidental difference in 2^64, though that's not guaranteed.
- Damage to a save is left to its own checksum, which misses about as few accidents. It can't see a block that ends in its own xz CRC-64, in RAM or a device's part, being swapped for another such block.
- Neither is any defense against a save or a cartridge that was made to match on purpose.

### A save's layout
Numbers are unsigned, with the low byte first. Both checksums are the CRC-64 that xz uses, and the hash is XXH64 with a seed of 0.

| Offset | Bytes | What it holds |
|-|-|-|
| 0 | 7 | "PHRSBUS" in ASCII |
| 7 | 1 | The version, which is 2 |
| 8 | 8 | K, the size of the keypad's part |
| 16 | 8 | D, the size of the display's part |
| 24 | 8 | The cartridge's size |
| 32 | 8 | The cartridge's checksum |
| 40 | 2 | The bank number |
| 42 | 8,192 | RAM |
| 8,234 | K | The keypad's part. The supplied one gives its waiting keys, oldest first |
| 8,234 + K | D | The display's part. The supplied one gives its 64 cells, and then its cursor |
| 8,234 + K + D | 8 | The cartridge's hash |
| 8,242 + K + D | 8 | The checksum of all the bytes before it |

### Saves of version 1
A save of version 1 leaves out the cartridge's hash, so its last checksum is at 8,234 + K + D. It still restores, but **it can't tell apart cartridges that differ only in blocks that end in their own xz CRC-64,** low byte first. Restore one with the right cartridge and save again, and you get a save of version 2, which can. A release of this package that only knows version 1 refuses that as damaged.
