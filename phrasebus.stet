// The memory bus of an imaginary electronic phrasebook, for an emulator to put between its
// processor and everything else.
//
//     0000-5FFF  8 KiB of RAM, three times over
//     6000-FFFF  unmapped

pub module

pub const ram_size = 0x2000

// What a read gives if nothing answers it, since the data lines are pulled high.
pub const open_bus: u8 = 0xff

// The first address after RAM's last mirror.
const mirrors_end = 0x6000

// An address's top four bits choose a page, and the rest are an offset into it.
const page_size = 0x1000
const page_count = 16

// RAM and a blank page for unmapped addresses lie in one list, in that order. So a read never has
// to ask which of them it's for.
const blank_start = ram_size

type PageKind = writable | read_only

// `start` is where the page's bytes begin in the bus's memory.
type Page { kind: PageKind, start: u32 }

const unmapped_page = Page { kind: :read_only, start: blank_start }

pub type Bus { pages: [Page; page_count], memory: List<u8> }

// Makes a bus as it is at power-on, with RAM full of zeros.
pub fn Bus.new() -> Bus {
  var memory = List.filled(ram_size, u8(0))
  memory.grow_by(page_size, open_bus)

  var pages = [unmapped_page; page_count]
  for address in 0..mirrors_end by page_size {
    pages[address / page_size] = Page { kind: :writable, start: u32(address % ram_size) }
  }

  Bus { pages, memory }
}

// Reads a byte as the processor would.
pub fn Bus.read(self, address: u16) -> u8 {
  page = @pages[address / page_size]
  @memory[page.locate(address)]
}

// Writes a byte as the processor would. A write to an unmapped address does nothing.
pub fn Bus.write(edit self, address: u16, value: u8) {
  page = @pages[address / page_size]
  match page.kind {
    :writable => @memory[page.locate(address)] = value
    :read_only => {}
  }
}

// Returns where in the bus's memory an address in this page is kept.
fn Page.locate(self, address: u16) -> Int { Int(@start) + address % page_size }
