# Reviews

## 2027-01-06, at 6a3d2ac
No bug found.

### What I tried
All of it was from a separate program that added the package with `stet add`.
- Compared the bus with a model that I wrote in Python from README.md, with xz's own CRC-64. It ran 40,000 mixed reads, writes, presses, looks, saves, restores and `line`s on each of 20 cartridge sizes, from empty to just over 16 MiB, around the edges of a page, a bank and 256 KiB. The state moved back and forth between buses made each way, in an optimized and a development build. Every answer, and every byte of every save, agreed.
- Restored 16 kinds of bad save among those: empty, cut short, doubled, version 2, sizes that overflow, a cartridge size that's off by 2^32, impossible keys and cursors, swapped parts, and one save inside another. Each gave the right reason, and changed nothing.
- Looked at every address of every bank's window with `Bus.from_list` and cartridges of 1 MiB, 1 GiB less a byte, and 1 GiB. All were right, in under 4 s each, and 1 GiB peaked at 1,024 MiB of memory. One more byte was refused.
- README.md's way to prove my own function works, and `stet release` passes.
- In a copy, `stet prove` refused each of four slips: a panic in `line`, one in `Bus.new`, a look at the wrong waiting key, and a look that misses the cartridge's last 16 KiB.

I didn't try JavaScript.

### For the owner to decide
These are gaps that README.md or NOTES.md names, or choices that you could have wanted. The worst is first.
1. **Cartridges of one size that each end in their own CRC-64 take each other's saves.** Make two of 1 MiB, one starting "Bonjour" and one "Guten Morgen", padded with zeros. Make each one's last 8 bytes the xz CRC-64 of the rest, low byte first, which is how a save ends too. Write 5A to 0010 on the first, save, and restore that on the second. It succeeds, and 0010 reads 5A, where you'd want `:other_cartridge`. Every such cartridge has the checksum B66A73654282CAC0. With a CRC-32 at the end, or none, the save was refused. You allowed a checksum for wider differences, but README.md's "one in 2^64" didn't hold here, so it now names the case. Might your cartridges end like that?
2. **README.md's example of saving overwrites a save that it refused.** Run it three times, then once with another cartridge, and then with the first again. It logs "starting afresh" and prints "Run 1", as the first cartridge's good save is gone. An emulator that copies the example loses its user's save when they change language. Should it keep a refused file?
3. **A save restores into a different kind of device,** as NOTES.md says. Press "A" on the supplied keypad, save, and restore that on a bus with README.md's `Lamp` as its keypad. It succeeds, with a brightness of 65.
4. **A look can have effects through a device of your own.** One whose `look_at_register` takes a key from a port builds, and after a look at 7101 gave 61, a read gave 0. README.md's account of the proofs seemed to rule that out, and now doesn't.
5. **A device that already had a method named `look_at_register` no longer builds,** though the ticket on looks asked for no change to the rest of your program. The name is unlikely, and the error says to move or rename it.
