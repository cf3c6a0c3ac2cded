# Reviews

## 2027-01-06, at 6a3d2ac
No bug found.

### What I tried
All of it was from a separate program that added the package with `stet add`.
- Compared the bus with a model that I wrote in Python from README.md, with xz's own CRC-64. It ran 40,000 mixed reads, writes, presses, looks, saves, restores and `line`s on each of 20 cartridge sizes, from empty to just over 16 MiB, around the edges of a page, a bank and 256 KiB. The state moved back and forth between buses made each way, in an optimized and a development build. Every answer, and every byte of every save, agreed.
- Restored 16 kinds of bad save among those: empty, cut short, doubled, version 2, sizes that overflow, a cartridge size that's off by 2^32, impossible keys and cursors, swapped parts, and one save inside another. Each gave the right reason, and changed nothing.
- Looked at every address of every bank's window with `Bus.from_list` and cartridges of 1 MiB, 1 GiB less a byte, and 1 GiB. All were right, in under 4 s each, and 1 GiB peaked at 1,024 MiB of memory. One more byte was refused.
- README.md's way to prove my own function works, and `stet release` passes.
- In a copy, `stet prove` refused each of four slips: a panic in `line`, one in `Bus.new`, a look at the wrong waiting key, and a look that misses the cartridge's last 16 KiB.

I didn't try JavaScript.

### For the owner to decide
These are gaps that README.md or NOTES.md names, or choices that you could have wanted. The worst is first.
1. **Cartridges of one size that each end in their own CRC-64 take each other's saves.** Make two of 1 MiB, one starting "Bonjour" and one "Guten Morgen", padded with zeros. Make each one's last 8 bytes the xz CRC-64 of the rest, low byte first, which is how a save ends too. Write 5A to 0010 on the first, save, and restore that on the second. It succeeds, and 0010 reads 5A, where you'd want `:other_cartridge`. Every such cartridge has the checksum B66A73654282CAC0. With a CRC-32 at the end, or none, the save was refused. You allowed a checksum for wider differences, but README.md's "one in 2^64" didn't hold here, so it now names the case. Might your cartridges end like that?
2. **README.md's example of saving overwrites a save that it refused.** Run it three times, then once with another cartridge, and then with the first again. It logs "starting afresh" and prints "Run 1", as the first cartridge's good save is gone. An emulator that copies the example loses its user's save when they change language. Should it keep a refused file?
3. **A save restores into a different kind of device,** as NOTES.md says. Press "A" on the supplied keypad, save, and restore that on a bus with README.md's `Lamp` as its keypad. It succeeds, with a brightness of 65.
4. **A look can have effects through a device of your own.** One whose `look_at_register` takes a key from a port builds, and after a look at 7101 gave 61, a read gave 0. README.md's account of the proofs seemed to rule that out, and now doesn't.
5. **A device that already had a method named `look_at_register` no longer builds,** though the ticket on looks asked for no change to the rest of your program. The name is unlikely, and the error says to move or rename it.

## 2027-01-06, at 30d322e
No bug found. I looked where the review above didn't, and left README.md's list of what's proved alone.

### What I tried
- **JavaScript and Wasm.** Wrapped the bus in a library, and compared it on node 22 with a model of my own, in development, plain and release JavaScript builds and in Wasm. Each ran 200,000 mixed steps over 10 cartridge sizes and both constructors, including two accesses in one expression, copying the bus, and saves with one bit changed in a 64-bit field. Every answer, save and reason agreed. The last byte of 1 GiB was right in both targets, and 100 million accesses took 1.2 s and 0.6 s. `stet test --js` passes too.
- **Where a cartridge comes from.** Gave `Bus.from_list` an embedded file, a constant, a file from disk, a slice, a list that I went on using, and a list with its header and end cut off. Every byte read and looked right, and writing to RAM reached neither the source nor a copy of the bus. A file of 1 GiB peaked at 1,024 MiB.
- **Unusual callers.** Used whole buses as both devices, so that saves lay inside a save. They restored, and when the second inner bus refused, nothing changed. Devices kept their keys and text on a bus with another cartridge. Two tasks pressed 200 keys while a third saved, restored and read them, and none was lost or out of order.
- **Before and after looks were added.** Saves pass both ways between 939788f and now, and bench/session.stet gives the same checksums in about the same times.
- **The slow paths.** 100 million native reads, writes or looks took at most 0.36 s at the bank's and display's registers, unmapped addresses, a missing bank and the cartridge's last 16 KiB, with 1 MiB or 1 GiB.
- **README.md's other promises.** Rows of 2 and -1 panic at the call of `line`. The example of saving keeps a link to its file, and fails plainly on a folder. `stet prove deps` passes in a caller's project, though `stet add` leaves out proofs/.

I didn't try a browser, another processor, or hosts in other languages.

### For the owner to decide
The five above are still open, and I'd add one.
1. **In JavaScript, 10,000 saves and 10,000 restores take over four times the second that NOTES.md's rule 17 allows.** With a 1 MiB cartridge and `stet release --lib js`, they took 4.0 to 4.4 s, and making a bus of 1 GiB took 26 s. Wasm took 52 ms and 2.2 s. I didn't count it as a bug, since your ticket's case set that limit "in a native build", and one save for each frame still costs only 0.2 ms. But rule 17 names no build, and README.md only warns of one that isn't optimized. Should the limit hold in JavaScript, or should they say "native"?
