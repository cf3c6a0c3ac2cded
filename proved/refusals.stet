// Which saves a restore refuses, and for what reason.
part of proved

// With the simulated devices, restoring ends and can't crash, whatever the bytes are. Returns why
// they were refused, if they were.
pub fn restore_any(edit bus: Bus<Keypad, Display>, bytes: [u8]) -> RestoreError? {
  claim terminates
  claim never panics
  claim result == first_reason(bytes, (old bus).rom())
  claim if result is not none { identical(bus, old bus) }
  claim bus.rom() == (old bus).rom()

  bus.restore(bytes) catch reason { return reason }
  none
}

spec fn first_reason(save: [u8], rom: [u8]) -> RestoreError? {
  if not layout.is_whole(save) { return :damaged }
  if save.load_le64(24) != rom.size or save.load_le64(32) != crc.crc64_of(0, rom) {
    return :other_cartridge
  }

  if save[7] == 2 and save.load_le64(save.size - 16) != xxh.xxh64_spec(rom, 0) {
    return :other_cartridge
  }

  keys = save[8234..8234 + Int(save.load_le64(8))]
  screen = save[8234 + keys.size..8234 + keys.size + Int(save.load_le64(16))]
  is_possible = keys.size <= 16 and not keys.has(0) and screen.size == 65 and screen[64] < 64
  if is_possible { none } else { :device_refused }
}

// A save that's changed in one byte is refused as damaged, by any bus.
pub fn change_then_restore(
  saved: Bus<Keypad, Display>,
  edit bus: Bus<Keypad, Display>,
  at: Size,
  byte: u8,
) {
  claim if at < saved.save().size and byte != saved.save()[at] { fails :damaged }

  var save = saved.save()
  if at >= save.size or byte == save[at] { return }
  proof layout.changed_byte_shows(save, at, byte)
  save[at] = byte
  bus.restore(save)
}

// So is one that's cut short or lengthened.
pub fn resize_then_restore(
  saved: Bus<Keypad, Display>,
  edit bus: Bus<Keypad, Display>,
  bytes: [u8],
) {
  spec save = saved.save()

  proved require bytes != save and (save.starts_with(bytes) or bytes.starts_with(save))
  claim fails :damaged

  bus.restore(bytes)
}

// A save is refused if the cartridge has another size, or differs in just the byte at `at`.
pub fn swap_cartridge_then_restore(
  saved: Bus<Keypad, Display>,
  edit bus: Bus<Keypad, Display>,
  at: Size,
) {
  proved require bus.rom().size != saved.rom().size or differs_only_at(saved.rom(), bus.rom(), at)
  claim fails :other_cartridge

  // One changed byte always changes a CRC, which isn't so of every checksum.
  proof if bus.rom().size == saved.rom().size {
    crc.crc64_shows_change(0, saved.rom(), at, bus.rom()[at])
  }

  bus.restore(saved.save())
}

// The same goes for a save of version 1, by its CRC alone.
pub fn swap_cartridge_then_restore_old(
  saved: Bus<Keypad, Display>,
  edit bus: Bus<Keypad, Display>,
  save: [u8],
  at: Size,
) {
  proved require is_old_save_of(save, saved)
  proved require bus.rom().size != saved.rom().size or differs_only_at(saved.rom(), bus.rom(), at)
  claim fails :other_cartridge

  bus.restore(save)
}

// A new save is also refused if the cartridges' hashes differ, whatever their CRCs are.
pub fn swap_hash_then_restore(saved: Bus<Keypad, Display>, edit bus: Bus<Keypad, Display>) {
  proved require xxh.xxh64_spec(saved.rom(), 0) != xxh.xxh64_spec(bus.rom(), 0)
  claim fails :other_cartridge

  bus.restore(saved.save())
}

spec fn differs_only_at(a: [u8], b: [u8], at: Size) -> Bool {
  at < a.size and a.size == b.size and a[at] != b[at] and b == a.with_item_at(at, b[at])
}
