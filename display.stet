// A simulated character display, with one byte for each cell.

pub module

import ./phrasebus { Device, Savable, open_bus }

must not panic

pub const rows = 2
pub const columns = 32
pub const cell_count = rows * columns

// Holds the cursor, which counts cells row by row. A write of a cell that doesn't exist is ignored.
pub const cursor_register: u8 = 0

// Reads or writes the cell at the cursor, and then moves the cursor on, from the last to the first.
pub const cell_register: u8 = 1

// Any write blanks the display, and moves the cursor to the first cell.
pub const clear_register: u8 = 2

pub type Row = Int where 0 <= it < rows
pub type Cursor = Int where 0 <= it < cell_count

pub type Display { pub readonly cells: [u8; cell_count], pub readonly cursor: Cursor }

pub fn Display.new() -> Display {
  claim result.cursor == 0 and result.cells.all(cell => cell == ' ')

  Display { cells: [' '; cell_count], cursor: 0 }
}

// Returns a row as text, reading its bytes as Latin-1. Control codes appear as "�", so that a
// cartridge can't send commands to a terminal. For another character set, read `cells`.
pub fn Display.line(self, row: Row) -> Text {
  claim utf8_chars(result) == @cells[row * 32..row * 32 + 32].map(shown_as)
  claim every code in utf8_chars(result) { code >= 0x20 and code is not 0x7f..=0x9f }

  var text = ""
  for cell in @cells[row * columns..(row + 1) * columns] {
    text.push_char(if Char(cell).is_unsafe_to_print() { '�' } else { Char(cell) })
  }

  text
}

// The code point that a cell appears as. Latin-1's printable characters are their own code points.
spec fn shown_as(cell: u8) -> Int {
  if cell is 0x20..=0x7e | 0xa0..=0xff { cell } else { 0xfffd }
}

// Moves the cursor on, and returns where it was.
fn Display.advance(edit self) -> Cursor { replace(edit @cursor, (@cursor + 1) % cell_count) }

pub Display is Device {
  fn read(edit self, register: u8) -> u8 {
    claim result == match register {
      0 => old @cursor
      1 => @cells[old @cursor]
      else => 0xff
    }

    claim @cursor == if register == 1 { (old @cursor + 1) % 64 } else { old @cursor }
    claim @cells == old @cells

    match register {
      display.cursor_register => u8(@cursor)
      display.cell_register => {
        at = @advance()
        @cells[at]
      }
      else => open_bus
    }
  }

  fn write(edit self, register: u8, value: u8) {
    claim @cursor == match register {
      0 if value < 64 => value
      1 => (old @cursor + 1) % 64
      2 => 0
      else => old @cursor
    }

    claim every at, cell in @cells {
      cell == match register {
        1 if at == old @cursor => value
        2 => ' '
        else => (old @cells)[at]
      }
    }

    match register {
      display.cursor_register => if value < cell_count { @cursor = value }
      display.cell_register => {
        at = @advance()
        @cells[at] = value
      }
      display.clear_register => self = Display.new()
      else => {}
    }
  }

  fn look_at_register(self, register: u8) -> u8? {
    match register {
      display.cursor_register => u8(@cursor)
      display.cell_register => @cells[@cursor]
      else => none
    }
  }
}

// Its part of a save is the cells, and then the cursor.
pub Display is Savable {
  fn save(self) -> List<u8> {
    claim result.size == 65 and result[..64] == @cells[..] and result[64] == @cursor

    concat([@cells, [u8(@cursor)]])
  }

  fn decode(self, bytes: [u8]) -> Display? {
    claim (result is none) == (bytes.size != 65 or bytes[64] > 63)
    claim if result is some(screen) {
      screen.cells[..] == bytes[..64] and screen.cursor == bytes[64]
    }

    if bytes.size != cell_count + 1 { return none }
    var screen = Display.new()
    screen.cursor = try Cursor.of(bytes[cell_count])
    screen.cells.copy_from(bytes[..cell_count])
    screen
  }

  fn restore(edit self, take state: Display) { self = state }
}
