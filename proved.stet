// Claims that depend on which devices a bus has. Users of the package can't import this file.
import crc
import xxh
import ./display { Display }
import ./keypad { Keypad }
import ./layout
import ./phrasebus { Bus, Device, RestoreError, Savable }

// Something that an emulator does with its bus. A bank switch is a write. These hold plain numbers,
// since a narrower type would hide from the claims below some values that a caller can pass.
pub type Step = read(u16) | write(u16, u8) | press(u8)

// With the simulated devices, any step ends, leaves the heap alone and can't crash.
pub fn Step.run(self, edit bus: Bus<Keypad, Display>) {
  claim terminates
  claim never allocates
  claim never frees
  claim never panics

  match self {
    :read(address) => _ = bus.read(address)
    :write(address, value) => bus.write(address, value)
    :press(byte) => bus.keypad.press(byte) catch _ {}  // A full keypad drops it.
  }
}

pub type Access = read(u8) | write(u8, u8)

// A device that lists its accesses, and may have any answer for a read.
pub data Witness { log: List<Access>, answer: u8 }

Witness is Device {
  fn read(edit self, register: u8) -> u8 {
    @log.push(:read(register))
    @answer
  }

  fn write(edit self, register: u8, value: u8) { @log.push(:write(register, value)) }
}

// A read adds one entry to the end of its own device's log, and none to any other.
pub fn witness_read(edit bus: Bus<Witness, Witness>, address: u16) -> u8 {
  spec access = Access.read(u8(address % 256))

  claim bus.keypad.log == old bus.keypad.log + if address / 256 == 0x71 { [access] } else { [] }
  claim bus.display.log == old bus.display.log + if address / 256 == 0x72 { [access] } else { [] }
  claim if address / 256 == 0x71 { result == old bus.keypad.answer }
  claim if address / 256 == 0x72 { result == old bus.display.answer }

  bus.read(address)
}

// So does a write.
pub fn witness_write(edit bus: Bus<Witness, Witness>, address: u16, value: u8) {
  spec access = Access.write(u8(address % 256), value)

  claim bus.keypad.log == old bus.keypad.log + if address / 256 == 0x71 { [access] } else { [] }
  claim bus.display.log == old bus.display.log + if address / 256 == 0x72 { [access] } else { [] }

  bus.write(address, value)
}

// Through the bus, a read has just the answer and the effect that it has on the simulated device
// itself, and leaves the other alone. So the devices' own claims hold at their addresses.
pub fn read_matches_device(edit bus: Bus<Keypad, Display>, address: u16) -> Bool {
  claim result

  var pad = copy bus.keypad, screen = copy bus.display
  answer = bus.read(address)
  if address / 256 == 0x71 and pad.read(u8(address % 256)) != answer { return false }
  if address / 256 == 0x72 and screen.read(u8(address % 256)) != answer { return false }
  bus.keypad == pad and bus.display == screen
}

// So does a write.
pub fn write_matches_device(edit bus: Bus<Keypad, Display>, address: u16, value: u8) -> Bool {
  claim result

  var pad = copy bus.keypad, screen = copy bus.display
  bus.write(address, value)
  if address / 256 == 0x71 { pad.write(u8(address % 256), value) }
  if address / 256 == 0x72 { screen.write(u8(address % 256), value) }
  bus.keypad == pad and bus.display == screen
}

// The count at 7100 is exactly how many keys 7101 gives before it gives 0, and those are all the
// keys that were waiting, oldest first.
pub fn count_then_take_keys(edit bus: Bus<Keypad, Display>) -> (u8, List<u8>) {
  claim terminates
  claim never panics
  claim result.0 == result.1.size
  claim result.1 == (old bus).keypad.keys()

  count = bus.read(0x7100)
  var taken = List<u8>()
  loop {
    invariant taken + bus.keypad.keys() == (old bus).keypad.keys()
    decreases bus.keypad.waiting

    key = bus.read(0x7101)
    if key == 0 { return (count, taken) }
    taken.push(key)
  }
}

// Whatever bytes are pressed, all but the zeros come out in that order, after the keys that were
// already waiting. None is lost until there are 16.
pub fn press_then_take_keys(edit bus: Bus<Keypad, Display>, bytes: [u8]) -> List<u8> {
  spec before = (old bus).keypad.keys()

  claim never panics
  claim result == (before + bytes.filter(byte => byte != 0)).first_items(16)

  for done, pressed in bytes {
    invariant bus.keypad.keys()
      == (before + bytes[..done].filter(byte => byte != 0)).first_items(16)

    bus.keypad.press(pressed) catch _ {}
  }

  count_then_take_keys(edit bus).1
}

// Makes a bus by `Bus.from_list` or by `Bus.new`, so a claim that takes the flag covers both.
fn power_on(cartridge: [u8], uses_from_list: Bool) -> Bus<Keypad, Display> {
  if uses_from_list {
    Bus.from_list(cartridge, Keypad.new(), Display.new())
  } else {
    Bus.new(cartridge, Keypad.new(), Display.new())
  }
}

spec fn are_mirrors(a: u16, b: u16) -> Bool {
  a < 0x6000 and b < 0x6000 and a % 0x2000 == b % 0x2000
}

// A byte that's written to RAM reads back through every mirror, whatever happens in between, short
// of another write to that byte.
pub fn write_then_read(
  edit bus: Bus<Keypad, Display>,
  written: u16,
  value: u8,
  between: [Step],
  mirror: u16,
) -> u8 {
  proved require are_mirrors(written, mirror)
  proved require every step in between {
    if step is :write(address, _) { not are_mirrors(address, written) }
  }

  claim result == value

  bus.write(written, value)
  for step in between {
    invariant bus.ram()[written % 0x2000] == value  // No other step changes this byte.

    step.run(edit bus)
  }

  bus.read(mirror)
}

// What the steps last wrote through any of an address's mirrors, or 0 if they never did.
spec fn last_written(steps: [Step], address: u16) -> u8 {
  last = steps.last() else return 0
  if last is :write(written, value) and are_mirrors(written, address) { return value }
  last_written(steps[..steps.size - 1], address)
}

// From power-on, RAM never holds a byte that the program didn't put there, or one that's stale.
pub fn run_then_read_ram(cartridge: [u8], uses_from_list: Bool, steps: [Step], address: u16) -> u8 {
  require cartridge.size <= 1 << 30, address < 0x6000
  claim succeeds and result == last_written(steps, address)

  var bus = power_on(cartridge, uses_from_list)
  for done, step in steps {
    invariant bus.ram()[address % 0x2000] == last_written(steps[..done], address)

    step.run(edit bus)
  }

  bus.read(address)
}

// Whatever a program has done, it can still read any byte of the cartridge as it was supplied.
pub fn run_then_read_rom(cartridge: [u8], uses_from_list: Bool, steps: [Step], at: Size) -> u8 {
  require at < cartridge.size <= 1 << 30
  claim succeeds and result == cartridge[at]

  var bus = power_on(cartridge, uses_from_list)
  for step in steps {
    invariant bus.rom_byte(at) == cartridge[at]  // No step changes ROM.

    step.run(edit bus)
  }

  bank = at / 0x4000
  bus.write(0x7000, u8(bank % 256))
  bus.write(0x7001, u8(bank / 256))
  bus.read(u16(0x8000 + at % 0x4000))
}

// With the simulated devices, saving ends and can't crash, and a save is small and of version 2.
pub fn save_any(bus: Bus<Keypad, Display>) -> List<u8> {
  claim terminates
  claim never panics
  claim result.size <= 8400
  claim result[7] == 2

  bus.save()
}

// So does restoring, whatever the bytes are. Returns why they were refused, if they were.
pub fn restore_any(edit bus: Bus<Keypad, Display>, bytes: [u8]) -> RestoreError? {
  claim terminates
  claim never panics
  claim result == first_reason(bytes, (old bus).rom())
  claim if result is not none { identical(bus, old bus) }
  claim bus.rom() == (old bus).rom()

  bus.restore(bytes) catch reason { return reason }
  none
}

spec fn first_reason(save: [u8], rom: [u8]) -> RestoreError? {
  if not layout.is_whole(save) { return :damaged }
  if save.load_le64(24) != rom.size or save.load_le64(32) != crc.crc64_of(0, rom) {
    return :other_cartridge
  }

  if save[7] == 2 and save.load_le64(save.size - 16) != xxh.xxh64_spec(rom, 0) {
    return :other_cartridge
  }

  keys = save[8234..8234 + Int(save.load_le64(8))]
  screen = save[8234 + keys.size..8234 + keys.size + Int(save.load_le64(16))]
  is_possible = keys.size <= 16 and not keys.has(0) and screen.size == 65 and screen[64] < 64
  if is_possible { none } else { :device_refused }
}

// Two buses can be in the same state though they were made in different ways, or their keys lie at
// different places in the ring.
spec fn is_same_state(a: Bus<Keypad, Display>, b: Bus<Keypad, Display>) -> Bool {
  a.rom() == b.rom()
    and a.ram() == b.ram()
    and a.bank == b.bank
    and a.keypad.keys() == b.keypad.keys()
    and a.display == b.display
}

pub fn saves_match(a: Bus<Keypad, Display>, b: Bus<Keypad, Display>) -> Bool {
  proved require is_same_state(a, b)
  claim result

  a.save() == b.save()
}

// Takes a step on two buses in the same state, and returns whether they gave the same answer.
fn Step.run_both(self, edit a: Bus<Keypad, Display>, edit b: Bus<Keypad, Display>) -> Bool {
  proved require is_same_state(a, b)
  claim result and is_same_state(a, b)

  match self {
    :read(address) => a.read(address) == b.read(address)
    :write(address, value) => {
      a.write(address, value)
      b.write(address, value)
      true
    }
    :press(byte) => is_pressed(edit a.keypad, byte) == is_pressed(edit b.keypad, byte)
  }
}

fn is_pressed(edit pad: Keypad, byte: u8) -> Bool {
  pad.press(byte) catch _ { return false }
  true
}

// Any bus with an equal cartridge takes a save, and then answers any steps as the saved bus does.
pub fn restore_then_compare(
  edit saved: Bus<Keypad, Display>,
  edit restored: Bus<Keypad, Display>,
  steps: [Step],
) -> Bool {
  proved require saved.rom() == restored.rom()
  claim succeeds and result
  claim is_same_state(saved, restored)

  restored.restore(saved.save())
  for step in steps {
    invariant is_same_state(saved, restored)  // No step sets them apart.

    if not step.run_both(edit saved, edit restored) { return false }
  }

  true
}

// The save that version 1 made of a bus still puts any bus with an equal cartridge in that state.
pub fn restore_old_save(
  saved: Bus<Keypad, Display>,
  edit restored: Bus<Keypad, Display>,
  save: [u8],
) {
  proved require saved.rom() == restored.rom() and is_old_save_of(save, saved)
  claim succeeds and is_same_state(saved, restored)

  restored.restore(save)
}

// This spells version 1 out, so that no change to layout.stet can change what it means.
spec fn is_old_save_of(save: [u8], bus: Bus<Keypad, Display>) -> Bool {
  keys = bus.keypad.keys()
  display_at = 8234 + keys.size
  save.size == display_at + 73
    and save[..8] == ['P', 'H', 'R', 'S', 'B', 'U', 'S', 1]
    and save.load_le64(8) == keys.size
    and save.load_le64(16) == 65
    and save.load_le64(24) == bus.rom().size
    and save.load_le64(32) == crc.crc64_of(0, bus.rom())
    and save.load_le16(40) == bus.bank
    and save[42..8234] == bus.ram()
    and save[8234..display_at] == keys
    and save[display_at..display_at + 64] == bus.display.cells[..]
    and save[display_at + 64] == bus.display.cursor
    and save.load_le64(save.size - 8) == crc.crc64_of(0, save[..save.size - 8])
}

// A save that's changed in one byte is refused as damaged, by any bus.
pub fn change_then_restore(
  saved: Bus<Keypad, Display>,
  edit bus: Bus<Keypad, Display>,
  at: Size,
  byte: u8,
) {
  claim if at < saved.save().size and byte != saved.save()[at] { fails :damaged }

  var save = saved.save()
  if at >= save.size or byte == save[at] { return }
  proof layout.changed_byte_shows(save, at, byte)
  save[at] = byte
  bus.restore(save)
}

// So is one that's cut short or lengthened.
pub fn resize_then_restore(
  saved: Bus<Keypad, Display>,
  edit bus: Bus<Keypad, Display>,
  bytes: [u8],
) {
  spec save = saved.save()

  proved require bytes != save and (save.starts_with(bytes) or bytes.starts_with(save))
  claim fails :damaged

  bus.restore(bytes)
}

// A save is refused if the cartridge has another size, or differs in just the byte at `at`.
pub fn swap_cartridge_then_restore(
  saved: Bus<Keypad, Display>,
  edit bus: Bus<Keypad, Display>,
  at: Size,
) {
  proved require bus.rom().size != saved.rom().size or differs_only_at(saved.rom(), bus.rom(), at)
  claim fails :other_cartridge

  // One changed byte always changes a CRC, which isn't so of every checksum.
  proof if bus.rom().size == saved.rom().size {
    crc.crc64_shows_change(0, saved.rom(), at, bus.rom()[at])
  }

  bus.restore(saved.save())
}

// The same goes for a save of version 1, by its CRC alone.
pub fn swap_cartridge_then_restore_old(
  saved: Bus<Keypad, Display>,
  edit bus: Bus<Keypad, Display>,
  save: [u8],
  at: Size,
) {
  proved require is_old_save_of(save, saved)
  proved require bus.rom().size != saved.rom().size or differs_only_at(saved.rom(), bus.rom(), at)
  claim fails :other_cartridge

  bus.restore(save)
}

// A new save is also refused if the cartridges' hashes differ, whatever their CRCs are.
pub fn swap_hash_then_restore(saved: Bus<Keypad, Display>, edit bus: Bus<Keypad, Display>) {
  proved require xxh.xxh64_spec(saved.rom(), 0) != xxh.xxh64_spec(bus.rom(), 0)
  claim fails :other_cartridge

  bus.restore(saved.save())
}

spec fn differs_only_at(a: [u8], b: [u8], at: Size) -> Bool {
  at < a.size and a.size == b.size and a[at] != b[at] and b == a.with_item_at(at, b[at])
}

// A witness saves its answer and not its log, and refuses any other number of bytes.
Witness is Savable {
  fn save(self) -> List<u8> { [@answer] }

  fn decode(self, bytes: [u8]) -> u8? {
    if bytes is [answer] { answer } else { none }
  }

  fn restore(edit self, take answer: u8) { @answer = answer }
}

// A restore isn't a register access, whether it succeeds or fails. Saving can't be one, since it
// can't edit the bus.
pub fn witness_restore(edit bus: Bus<Witness, Witness>, bytes: [u8]) {
  claim bus.keypad.log == old bus.keypad.log and bus.display.log == old bus.display.log

  bus.restore(bytes)
}

// With the simulated devices, any look ends, leaves the heap alone and can't crash. It can't change
// the bus, since it can't edit it.
pub fn look_anywhere(bus: Bus<Keypad, Display>, address: u16, bank: u16?) -> u8? {
  claim terminates
  claim never allocates
  claim never frees
  claim never panics
  claim if address is not 0x8000..=0xbfff { result == bus.look(address) }
  claim if address is 0x7100..=0x72ff { (result is none) == (address % 256 > 1) }

  bus.look(address, bank)
}

// A debugger never shows a byte that the processor wouldn't get, and only hides an FF.
pub fn look_then_read(edit bus: Bus<Keypad, Display>, address: u16) -> (u8?, u8) {
  claim result.1 == (result.0 else 0xff)

  shown = bus.look(address)
  (shown, bus.read(address))
}

// Whatever a program has done, naming a bank shows each byte of the cartridge as it was supplied,
// and none beyond its end.
pub fn run_then_look(cartridge: [u8], uses_from_list: Bool, steps: [Step], at: Size) -> u8? {
  require cartridge.size <= 1 << 30, at < 1 << 30
  claim succeeds and result == cartridge.get(at)

  var bus = power_on(cartridge, uses_from_list)
  for step in steps {
    invariant bus.rom().get(at) == cartridge.get(at)  // No step changes ROM.

    step.run(edit bus)
  }

  bus.look(u16(0x8000 + at % 0x4000), bank: u16(at / 0x4000))
}
