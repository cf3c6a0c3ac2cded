// The memory bus of an imaginary electronic phrasebook, for an emulator to put between its
// processor and everything else.
//
//     0000-5FFF  8 KiB of RAM, three times over
//     7000-7001  the bank number, low byte first
//     7100-71FF  the keypad's registers
//     7200-72FF  the display's registers
//     8000-BFFF  the switchable window, which shows that bank of the cartridge
//     C000-FFFF  the fixed window, which shows bank 0
//
// Every other address is unmapped.

pub module

import crc
import xxh
import ./fingerprint { Fingerprint }
import ./layout

must not panic

pub const ram_size = 0x2000
pub const bank_size = 0x4000

// A sixteen-bit bank number reaches this many bytes, which is 1 GiB.
pub const max_cartridge_size = 0x1_0000 * bank_size

// These are addresses.
pub const bank_low: u16 = 0x7000
pub const bank_high: u16 = 0x7001
pub const keypad_base: u16 = 0x7100
pub const display_base: u16 = 0x7200
pub const switchable_window: u16 = 0x8000
pub const fixed_window: u16 = 0xc000

// What a read gives if nothing answers it, since the data lines are pulled high.
pub const open_bus: u8 = 0xff

// The first address after RAM's last mirror.
const mirrors_end = 0x6000

// An address's top three bits choose a page.
const page_size = 0x2000
const page_count = 8

// RAM, a blank page for missing banks and the cartridge lie in one list, in that order. So a read
// never has to ask which of them it's for, which is a branch that's hard to predict.
const blank_start = ram_size
const rom_start = blank_start + page_size

// An entry of the page table, which is added to an address to find its place in that list.
// Registers and other rare addresses fall outside the list, so one range test picks them all out.
type Displacement = Int where -0x1_0000 <= it <= max_cartridge_size
type PageTable = [Displacement; page_count]

// `Bus.from_list` copies a smaller cartridge, since too much of it would be in the slower `tail`.
const min_reused_size = 16 * bank_size

// Something with registers, which are numbered by an address's low byte. The bus makes one call
// for each access, before that access returns, so a read may have effects, such as taking a key.
pub trait Device: Owned {
  read(edit self, register: u8) -> u8
  write(edit self, register: u8, value: u8)

  // Gives `Bus.look` the byte that `read` would give just now, or none if there's nothing to show.
  // It isn't an access, and a device may leave it out.
  look_at_register(self, _register: u8) -> u8? { none }
}

// A device whose state can go in a save. Taking it back has two steps, and only the first can
// refuse, so that a bus can ask both of its devices before it changes either.
pub trait Savable: Device {
  // What `decode` hands to `restore`.
  type State: Owned

  // Gives the device's state, as any number of bytes. The same state should give the same bytes.
  save(self) -> List<u8>

  // Reads what `save` gave, or returns none to refuse it. It may be given any bytes.
  decode(self, bytes: [u8]) -> Self.State?

  restore(edit self, take state: Self.State)
}

pub type Bus<Keys: Device, Screen: Device> {
  pages: PageTable,
  memory: List<u8>,
  // The end of the cartridge, if `memory` has no room for it. It's slower to read.
  tail: List<u8>,
  rom_size: Size,
  // This is taken as the bus is made, so that no save or restore has to read the cartridge.
  fingerprint: Fingerprint,
  // The bank that the switchable window shows.
  pub readonly bank: u16,
  pub keypad: Keys,
  pub display: Screen,
} where memory.size >= rom_start
  claim @rom_size == @memory.size - rom_start + @tail.size
  claim @fingerprint.size == @rom_size
  claim @fingerprint.checksum == crc.crc64_of(0, @memory[rom_start..] + @tail)
  claim @fingerprint.hash == xxh.xxh64_spec(@memory[rom_start..] + @tail, 0)
  claim every at in blank_start..rom_start { @memory[at] == 0xff }
  claim every index in 0..page_count { follows_map(@pages[index], index, @bank, @rom_size) }

// The cartridge has bytes that no bank number could reach.
pub data CartridgeTooLarge { size: Size }

CartridgeTooLarge is Shown {
  fn text(self) -> Text {
    "the cartridge has {@size} bytes, but bank numbers only reach {max_cartridge_size}"
  }
}

// Why a save wasn't restored. If several of these apply, it's the first.
pub type RestoreError = damaged | other_cartridge | device_refused

RestoreError is Shown {
  fn text(self) -> LogLine {
    match self {
      :damaged => "the bytes aren't a whole, undamaged save of a known version"
      :other_cartridge => "the save was made with another cartridge"
      :device_refused => "a device refused its part of the save"
    }
  }
}

// Makes a bus as it is at power-on, with RAM full of zeros, bank 0 in both windows and the devices
// as they were given. It keeps its own copy of the cartridge, which needn't be a whole number of
// banks. To do without the copy, see `from_list`.
pub fn Bus.new(cartridge: [u8], take keypad: Keys, take display: Screen) -> Bus<Keys, Screen>
    fails CartridgeTooLarge {
  claim fails == (cartridge.size > 1 << 30)
  claim if succeeds { result.bank == 0 and result.ram().all(byte => byte == 0) }
  claim if succeeds { identical(result.keypad, old keypad) }
  claim if succeeds { identical(result.display, old display) }
  claim if succeeds {
    every at in 0..1 << 30 { result.rom_byte(at) == (cartridge.get(at) else 0xff) }
  }

  if cartridge.size > max_cartridge_size { fail CartridgeTooLarge { size: cartridge.size } }

  var memory = List<u8>()
  memory.reserve_exact(rom_start + cartridge.size)
  memory.grow_to(ram_size, 0)
  memory.grow_to(rom_start, open_bus)
  memory.extend(cartridge)
  rom_size = cartridge.size
  pages = power_on_pages(rom_size)
  fingerprint = Fingerprint.of_cartridge(cartridge)
  Bus { pages, memory, tail: [], rom_size, fingerprint, bank: 0, keypad, display }
}

// Makes the same bus as `new`, but keeps the cartridge in the list that it came in. That halves the
// memory, as long as the caller doesn't use the list again.
pub fn Bus.from_list(
  take cartridge: List<u8>,
  take keypad: Keys,
  take display: Screen,
) -> Bus<Keys, Screen> fails CartridgeTooLarge {
  claim fails == (old cartridge.size > 1 << 30)
  claim if succeeds { result.bank == 0 and result.ram().all(byte => byte == 0) }
  claim if succeeds { identical(result.keypad, old keypad) }
  claim if succeeds { identical(result.display, old display) }
  claim if succeeds {
    every at in 0..1 << 30 { result.rom_byte(at) == ((old cartridge).get(at) else 0xff) }
  }

  if not (min_reused_size <= cartridge.size <= max_cartridge_size) {
    return Bus.new(cartridge, keypad, display)
  }

  fingerprint = Fingerprint.of_cartridge(cartridge)

  // Move the cartridge up to make room before it, and save what falls off the end. Growing the list
  // would be simpler, but then it may be copied or lose its huge pages, which slows its reads.
  var memory = take cartridge
  rom_size = memory.size
  moved = rom_size - rom_start
  tail = copy memory[moved..]
  memory.copy_items(0, rom_start, moved)
  memory[..ram_size].fill(0)
  memory[blank_start..rom_start].fill(open_bus)
  pages = power_on_pages(rom_size)
  Bus { pages, memory, tail, rom_size, fingerprint, bank: 0, keypad, display }
}

// Reads a byte as the processor would. Unmapped addresses, and whatever a window shows beyond the
// cartridge's end, give `open_bus`.
pub inline fn Bus.read(edit self, address: u16) -> u8 {
  claim match address {
    0x0000..=0x5fff => result == @ram()[address % 0x2000]
    0x7000 => result == @bank % 256
    0x7001 => result == @bank / 256
    0x7100..=0x72ff => true  // A device gives the answer.
    0x8000..=0xbfff => result == @rom_byte(@bank * 0x4000 + address - 0x8000)
    0xc000..=0xffff => result == @rom_byte(address - 0xc000)
    else => result == 0xff
  }

  claim @ram() == (old self).ram() and @rom() == (old self).rom() and @bank == old @bank

  @memory.get(@locate(address)) else @read_elsewhere(address)
}

// Writes a byte as the processor would. A write to ROM or to an unmapped address does nothing.
pub inline fn Bus.write(edit self, address: u16, value: u8) {
  claim @rom() == (old self).rom()
  claim every at in 0..0x2000 {
    @ram()[at]
      == if address < 0x6000 and at == address % 0x2000 { value } else { (old self).ram()[at] }
  }

  claim @bank % 256 == if address == 0x7000 { value } else { old @bank % 256 }
  claim @bank / 256 == if address == 0x7001 { value } else { old @bank / 256 }

  if address < mirrors_end {
    at = @locate(address)
    @memory[at] = value
  } else {
    @write_register(address, value)
  }
}

// Gives a debugger the byte that a read would give, and changes nothing. It's none at an unmapped
// address, beyond the cartridge's end, and where a device has nothing to show. If a bank is named,
// the switchable window shows that one instead of the selected one.
pub fn Bus.look(self, address: u16, bank: u16? = none) -> u8? {
  claim match address {
    0x0000..=0x5fff => result == @ram()[address % 0x2000]
    0x7000 => result == u8(@bank % 256)
    0x7001 => result == u8(@bank / 256)
    0x7100..=0x72ff => true  // A device gives the answer.
    0x8000..=0xbfff => result == @rom().get((bank else @bank) * 0x4000 + address - 0x8000)
    0xc000..=0xffff => result == @rom().get(address - 0xc000)
    else => result is none
  }

  match address {
    _ if address < mirrors_end => @memory[@locate(address)]
    phrasebus.bank_low => low_byte(@bank)
    phrasebus.bank_high => high_byte(@bank)
    _ if is_keypad(address) => @keypad.look_at_register(register_of(address))
    _ if is_display(address) => @display.look_at_register(register_of(address))
    _ if address >= fixed_window => @look_in_bank(0, address - fixed_window)
    _ if address >= switchable_window => @look_in_bank(bank else @bank, address - switchable_window)
    else => none
  }
}

// Returns RAM, the bank number and the devices' state as bytes, for `restore`. They identify the
// cartridge, but don't hold it.
pub fn Bus.save<Keys: Savable, Screen: Savable>(self) -> List<u8> {
  layout.encode(@fingerprint, layout.State {
    bank: @bank,
    ram: @memory[..ram_size],
    keypad: @keypad.save(),
    display: @display.save(),
  })
}

// Puts back all that a save holds. It may come from any bus with an equal cartridge. If it fails,
// nothing has changed.
pub fn Bus.restore<Keys: Savable, Screen: Savable>(edit self, save: [u8]) fails RestoreError {
  claim (fails :damaged) == not layout.is_whole(save)
  claim if fails { identical(self, old self) }
  claim @rom() == (old self).rom()

  contents = layout.decode(save) else fail :damaged
  if not contents.cartridge.matches(@fingerprint) { fail :other_cartridge }
  saved = contents.state
  keypad_state = @keypad.decode(saved.keypad) else fail :device_refused
  display_state = @display.decode(saved.display) else fail :device_refused

  @memory[..ram_size].copy_from(saved.ram)
  @select_bank(saved.bank)
  @keypad.restore(keypad_state)
  @display.restore(display_state)
}

// Returns an address's place in `memory`, which is out of range if it has none.
fn Bus.locate(self, address: u16) -> Int { @pages[address / page_size] + address }

// `look`, `read_elsewhere` and `write_register` each match on the address with these. Decoding it
// once into a variant would make them branch twice. An optimized native build undoes that, but
// they'd be up to a third slower in a development build, and up to a tenth in JavaScript.

inline fn is_keypad(address: u16) -> Bool { (address & 0xff00) == keypad_base }

inline fn is_display(address: u16) -> Bool { (address & 0xff00) == display_base }

inline fn register_of(address: u16) -> u8 { low_byte(address) }

inline fn low_byte(word: u16) -> u8 { u8(word & 0xff) }

inline fn high_byte(word: u16) -> u8 { u8(word >> 8) }

// This and `write_register` are apart from `read` and `write`, so that a processor with hundreds of
// calls only gets the few instructions for memory inlined at each.
fn Bus.read_elsewhere(edit self, address: u16) -> u8 {
  match address {
    phrasebus.bank_low => low_byte(@bank)
    phrasebus.bank_high => high_byte(@bank)
    _ if is_keypad(address) => @keypad.read(register_of(address))
    _ if is_display(address) => @display.read(register_of(address))
    else => @tail_or_open_bus(address)
  }
}

// `tail` carries on where `memory` ends, so one range test tells its addresses from the others that
// `memory` lacks. An unmapped address's place is negative, which is before the tail, and a place
// beyond the cartridge's end is after it.
inline fn Bus.tail_or_open_bus(self, address: u16) -> u8 {
  @tail.get(@locate(address) - @memory.size) else open_bus
}

fn Bus.write_register(edit self, address: u16, value: u8) {
  match address {
    phrasebus.bank_low => @select_bank((@bank & 0xff00) | value)
    phrasebus.bank_high => @select_bank((u16(value) << 8) | (@bank & 0xff))
    _ if is_keypad(address) => @keypad.write(register_of(address), value)
    _ if is_display(address) => @display.write(register_of(address), value)
    else => {}
  }
}

// This skips the page table, which only knows the selected bank, and shows a missing one as FF.
fn Bus.look_in_bank(self, bank: u16, offset: u16) -> u8? {
  at = rom_start + Int(bank) * bank_size + offset
  @memory.get(at) else @tail.get(at - @memory.size)
}

fn Bus.select_bank(edit self, bank: u16) {
  @bank = bank
  point_window(edit @pages, switchable_window, bank, @rom_size)
}

fn power_on_pages(rom_size: Size) -> PageTable {
  // The registers' page keeps this entry, which puts every address before the list's start.
  var pages: PageTable = [-0x1_0000; page_count]
  for address in 0..mirrors_end by page_size { pages[address / page_size] = -address }
  point_window(edit pages, switchable_window, 0, rom_size)
  point_window(edit pages, fixed_window, 0, rom_size)
  pages
}

// Points both of a window's pages at a bank, or at the blank page if the cartridge lacks that bank.
inline fn point_window(edit pages: PageTable, window: u16, bank: u16, rom_size: Size) {
  require window == switchable_window or window == fixed_window

  first = window / page_size
  start = Int(bank) * bank_size
  if start < rom_size {
    pages[first] = rom_start + start - window
    pages[first + 1] = pages[first]
  } else {
    pages[first] = blank_start - Int(window)
    pages[first + 1] = pages[first] - page_size
  }
}

// The claims above are written in terms of these definitions, which are never compiled.

pub spec fn Bus.ram(self) -> [u8] { @memory[..ram_size] }

pub spec fn Bus.rom(self) -> [u8] { @memory[rom_start..] + @tail }

// The cartridge's byte at a position, or FF beyond its end.
pub spec fn Bus.rom_byte(self, at: Int) -> u8 { @rom().get(at) else 0xff }

// Whether an entry of the page table leads where the memory map says that it should.
spec fn follows_map(entry: Int, index: Int, bank: Int, rom_size: Int) -> Bool {
  start = entry + index * page_size
  match index {
    0..=2 => start == 0
    3 => start + page_size <= 0
    4..=5 => start == window_page_start(bank, index - 4, rom_size)
    else => start == window_page_start(0, index - 6, rom_size)
  }
}

spec fn window_page_start(bank: Int, half: Int, rom_size: Int) -> Int {
  if bank * bank_size < rom_size {
    rom_start + bank * bank_size + half * page_size
  } else {
    blank_start
  }
}
