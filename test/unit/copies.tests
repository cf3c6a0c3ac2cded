import ./helpers { each_bus, ragged_cartridge, read_all, write_all }

test "a copy of a bus has its own RAM, bank and keys" {
  var original = each_bus(ragged_cartridge)
  original.write(0x0010, 0x5a)
  original.keypad.press(0x61)

  var copied = copy original
  write_all(edit copied, [(0x0010, 0xa5), (0x7000, 0x10)])
  expect read_all(edit copied, [0x7101, 0x4010, 0x8000]) == [0x61, 0xa5, 0x64]
  expect read_all(edit original, [0x4010, 0x8000, 0x7100]) == [0x5a, 0, 1]
}
