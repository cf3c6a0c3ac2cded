test "each read takes one key, oldest first" {
  var pad = Keypad.new()
  pad.press('h')
  pad.press('i')
  expect pad.read(0) == 2
  expect pad.read(1) == 'h'
  expect pad.read(1) == 'i'
  expect pad.read(1) == 0
  expect pad.read(0) == 0
}

test "a full keypad refuses a key and loses none, wherever its ring starts" {
  var pad = Keypad.new()
  for _ in 0..each(0..16) {
    pad.press('x')
    _ = pad.read(1)
  }

  for key in 1..=16 { pad.press(u8(key)) }
  expect pad.press(17) fails Full {}
  for key in 1..=16 { expect pad.read(1) == key }
  expect pad.read(1) == 0
}

test "a write to the count discards the waiting keys" {
  var pad = Keypad.new()
  pad.press('a')
  pad.write(0, 5)
  expect pad.waiting == 0
  pad.press('b')
  expect pad.read(1) == 'b'
}

test "other accesses leave the keys alone" {
  var pad = Keypad.new()
  pad.press('a')
  for register in 1..256 { pad.write(u8(register), 1) }
  for register in 2..256 { expect pad.read(u8(register)) == 0xff }
  expect pad.waiting == 1 and pad.read(1) == 'a'
}
