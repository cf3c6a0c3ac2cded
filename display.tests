fn Display.print_at(edit self, cursor: u8, bytes: [u8]) {
  @write(0, cursor)
  for byte in bytes { @write(1, byte) }
}

test "text runs on to the next row, and from the last cell to the first" {
  var screen = Display.new()
  screen.print_at(30, "hola")
  screen.print_at(63, "si")
  expect screen.line(0) == "i{" ".repeat(29)}ho"
  expect screen.line(1) == "la{" ".repeat(29)}s"
  expect screen.read(0) == 1
}

test "reading a cell moves the cursor too" {
  var screen = Display.new()
  screen.print_at(63, "ab")
  screen.write(0, 63)
  expect screen.read(1) == 'a'
  expect screen.read(1) == 'b'
  expect screen.cursor == 1
}

test "clearing blanks every cell, and moves the cursor to the first" {
  var screen = Display.new()
  screen.print_at(0, "x".repeat(70))
  screen.write(2, 0)
  expect screen.cells.all(cell => cell == ' ') and screen.cursor == 0
}

test "a cursor that's off the display, or an unused register, changes nothing" {
  var screen = Display.new()
  screen.print_at(3, "a")
  before = screen
  for cursor in 64..256 { screen.write(0, u8(cursor)) }
  for register in 3..256 { screen.write(u8(register), 1) }
  for register in 2..256 { expect screen.read(u8(register)) == 0xff }
  expect screen == before
}

test "a line is Latin-1, with no control codes" {
  var screen = Display.new()
  screen.print_at(0, [0xbf, 'S', 0xed, '?', 0x1b, 0x7f, 0x9b, 0])
  expect screen.line(0).trim_end() == "¿Sí?����"
}

test "every byte appears as one character, in either row" {
  row = each(0, 1)
  for byte in 0..256 {
    var screen = Display.new()
    screen.print_at(u8(row * 32 + 31), [u8(byte)])
    is_control = byte < 0x20 or byte is 0x7f..=0x9f
    expect screen.line(row) == "{" ".repeat(31)}{if is_control { '�' } else { Char(u8(byte)) }}"
    expect screen.line(1 - row) == " ".repeat(32)
  }
}

test "it saves its cells and its cursor, and takes them back" {
  var screen = Display.new(), other = Display.new()
  screen.print_at(62, [0, 0xff, 'a'])
  cursor = each(u8(0), 1, 63)
  screen.write(0, cursor)
  saved = screen.save()
  expect saved == concat(["a", " ".repeat(61), [0, 0xff, cursor]])

  other.print_at(9, "old")
  other.restore(other.decode(saved) else panic("the state was refused"))
  expect other == screen
}

test "it refuses to take back a cursor that's off the display, or the wrong number of cells" {
  screen = Display.new()
  for cursor in 64..256 { expect screen.decode(List.filled(65, u8(cursor))) is none }
  for size in [0, 1, 64, 66] { expect screen.decode(List.filled(size, u8(0))) is none }
}
