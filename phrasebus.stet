// The memory bus of an imaginary electronic phrasebook, for an emulator to put between its
// processor and everything else.
//
//     0000-5FFF  8 KiB of RAM, three times over
//     7000-7001  the bank number, low byte first
//     7100-71FF  the keypad's registers
//     7200-72FF  the display's registers
//     8000-BFFF  the switchable window, which shows that bank of the cartridge
//     C000-FFFF  the fixed window, which shows bank 0
//
// Every other address is unmapped.

pub module

must not panic

pub const ram_size = 0x2000
pub const bank_size = 0x4000

// A sixteen-bit bank number reaches this many bytes, which is 1 GiB.
pub const max_cartridge_size = 0x1_0000 * bank_size

// These are addresses.
pub const bank_low: u16 = 0x7000
pub const bank_high: u16 = 0x7001
pub const keypad_base: u16 = 0x7100
pub const display_base: u16 = 0x7200
pub const switchable_window: u16 = 0x8000
pub const fixed_window: u16 = 0xc000

// What a read gives if nothing answers it, since the data lines are pulled high.
pub const open_bus: u8 = 0xff

// The first address after RAM's last mirror.
const mirrors_end = 0x6000
const registers_start = 0x7000

// An address's top four bits choose a page, and the rest are an offset into it.
const page_size = 0x1000
const page_count = 16

// RAM, a blank page for unmapped addresses and the cartridge lie in one list, in that order. So a
// read never has to ask which of them it's for, which is a branch that's hard to predict.
const blank_start = ram_size
const rom_start = blank_start + page_size

type PageKind = writable | read_only | registers

// `start` is where the page's bytes begin in the bus's memory. This is a record, and not a variant
// whose cases hold the start, since matching on those cases would bring that branch back.
type Page { kind: PageKind, start: u32 }

const unmapped_page = Page { kind: :read_only, start: blank_start }

// Something with registers, which are numbered by an address's low byte. The bus makes one call
// for each access, before that access returns, so a read may have effects, such as taking a key.
pub trait Device: Owned {
  read(edit self, register: u8) -> u8
  write(edit self, register: u8, value: u8)
}

pub type Bus<Keys: Device, Screen: Device> {
  pages: [Page; page_count],
  memory: List<u8>,
  // The bank that the switchable window shows.
  pub readonly bank: u16,
  pub keypad: Keys,
  pub display: Screen,
}
  claim @memory.size >= rom_start and @memory.size % page_size == 0
  claim every at in blank_start..rom_start { @memory[at] == 0xff }
  claim every index in 0..page_count { follows_map(@pages[index], index, @bank, @memory.size) }

// The cartridge has bytes that no bank number could reach.
pub data CartridgeTooLarge { size: Size }

CartridgeTooLarge is Shown {
  fn text(self) -> Text {
    "the cartridge has {@size} bytes, but bank numbers only reach {max_cartridge_size}"
  }
}

// Makes a bus as it is at power-on, with RAM full of zeros and bank 0 in both windows. It keeps its
// own copy of the cartridge, which needn't be a whole number of banks.
pub fn Bus.new(cartridge: [u8], take keypad: Keys, take display: Screen) -> Bus<Keys, Screen>
    fails CartridgeTooLarge {
  claim fails == (cartridge.size > 1 << 30)
  claim if succeeds { result.bank == 0 and result.ram().all(byte => byte == 0) }
  claim if succeeds {
    every at in 0..1 << 30 { result.rom_byte(at) == (cartridge.get(at) else 0xff) }
  }

  if cartridge.size > max_cartridge_size { fail CartridgeTooLarge { size: cartridge.size } }

  memory = lay_out_memory(cartridge)
  var pages = [unmapped_page; page_count]
  for address in 0..mirrors_end by page_size {
    pages[address / page_size] = Page { kind: :writable, start: u32(address % ram_size) }
  }

  pages[registers_start / page_size].kind = :registers
  point_window(edit pages, switchable_window, 0, memory.size)
  point_window(edit pages, fixed_window, 0, memory.size)
  Bus { pages, memory, bank: 0, keypad, display }
}

// Reads a byte as the processor would. Unmapped addresses, and whatever a window shows beyond the
// cartridge's end, give `open_bus`.
pub fn Bus.read(edit self, address: u16) -> u8 {
  claim match address {
    0x0000..=0x5fff => result == @ram()[address % 0x2000]
    0x7000 => result == @bank % 256
    0x7001 => result == @bank / 256
    0x7100..=0x72ff => true  // A device gives the answer.
    0x8000..=0xbfff => result == @rom_byte(@bank * 0x4000 + address - 0x8000)
    0xc000..=0xffff => result == @rom_byte(address - 0xc000)
    else => result == 0xff
  }

  claim @ram() == (old self).ram() and @rom() == (old self).rom() and @bank == old @bank

  page = @pages[address / page_size]
  if page.kind == :registers { return @read_register(address) }
  @memory[page.locate(address)]
}

// Writes a byte as the processor would. A write to ROM or to an unmapped address does nothing.
pub fn Bus.write(edit self, address: u16, value: u8) {
  claim @rom() == (old self).rom()
  claim every at in 0..0x2000 {
    @ram()[at]
      == if address < 0x6000 and at == address % 0x2000 { value } else { (old self).ram()[at] }
  }

  claim @bank % 256 == if address == 0x7000 { value } else { old @bank % 256 }
  claim @bank / 256 == if address == 0x7001 { value } else { old @bank / 256 }

  page = @pages[address / page_size]
  match page.kind {
    :writable => @memory[page.locate(address)] = value
    :read_only => {}
    :registers => @write_register(address, value)
  }
}

fn Bus.read_register(edit self, address: u16) -> u8 {
  match address {
    phrasebus.bank_low => u8(@bank & 0xff)
    phrasebus.bank_high => u8(@bank >> 8)
    _ if (address & 0xff00) == keypad_base => @keypad.read(u8(address & 0xff))
    _ if (address & 0xff00) == display_base => @display.read(u8(address & 0xff))
    else => open_bus
  }
}

fn Bus.write_register(edit self, address: u16, value: u8) {
  match address {
    phrasebus.bank_low => @select_bank((@bank & 0xff00) | value)
    phrasebus.bank_high => @select_bank((u16(value) << 8) | (@bank & 0xff))
    _ if (address & 0xff00) == keypad_base => @keypad.write(u8(address & 0xff), value)
    _ if (address & 0xff00) == display_base => @display.write(u8(address & 0xff), value)
    else => {}
  }
}

fn Bus.select_bank(edit self, bank: u16) {
  @bank = bank
  point_window(edit @pages, switchable_window, bank, @memory.size)
}

// Points a window's pages at a bank. Those that fall beyond the cartridge's end are left unmapped.
fn point_window(edit pages: [Page; page_count], window: u16, bank: u16, memory_size: Size) {
  require window == switchable_window or window == fixed_window

  for index in 0..bank_size / page_size {
    start = rom_start + Int(bank) * bank_size + index * page_size
    pages[window / page_size + index] = if start < memory_size {
      Page { kind: :read_only, start: u32(start) }
    } else {
      unmapped_page
    }
  }
}

// Returns RAM, the blank page and the cartridge, whose last page is filled out with blanks.
fn lay_out_memory(cartridge: [u8]) -> List<u8> {
  size = rom_start + cartridge.size.round_up(page_size)
  var memory = List<u8>()
  memory.reserve(size)
  memory.grow_to(blank_start, 0)
  memory.grow_to(rom_start, open_bus)
  memory.extend(cartridge)
  memory.grow_to(size, open_bus)
  memory
}

// Returns where in the bus's memory an address in this page is kept.
fn Page.locate(self, address: u16) -> Int { Int(@start) + address % page_size }

// The claims above are written in terms of these definitions, which are never compiled.

pub spec fn Bus.ram(self) -> [u8] { @memory[..ram_size] }

pub spec fn Bus.rom(self) -> [u8] { @memory[rom_start..] }

// The cartridge's byte at a position, or FF beyond its end.
pub spec fn Bus.rom_byte(self, at: Int) -> u8 { @rom().get(at) else 0xff }

// Whether an entry of the page table leads where the memory map says that it should.
spec fn follows_map(page: Page, index: Int, bank: Int, memory_size: Int) -> Bool {
  match index {
    0..=5 => page.kind == :writable and page.start == index % 2 * page_size
    6 => page == unmapped_page
    7 => page.kind == :registers
    8..=11 => shows_rom(page, bank * bank_size + (index - 8) * page_size, memory_size)
    else => shows_rom(page, (index - 12) * page_size, memory_size)
  }
}

spec fn shows_rom(page: Page, at: Int, memory_size: Int) -> Bool {
  start = rom_start + at
  page.kind == :read_only and page.start == if start < memory_size { start } else { blank_start }
}
