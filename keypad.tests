test "each read takes one key, oldest first" {
  var pad = Keypad.new()
  pad.press('h')
  pad.press('i')
  expect pad.read(0) == 2
  expect pad.read(1) == 'h'
  expect pad.read(1) == 'i'
  expect pad.read(1) == 0
  expect pad.read(0) == 0
}

test "a full keypad refuses a key and loses none, wherever its ring starts" {
  var pad = Keypad.new()
  for _ in 0..each(0..16) {
    pad.press('x')
    _ = pad.read(1)
  }

  for key in 1..=16 { pad.press(u8(key)) }
  expect pad.press(17) fails Full {}
  for key in 1..=16 { expect pad.read(1) == key }
  expect pad.read(1) == 0
}

test "a write to the count discards the waiting keys" {
  var pad = Keypad.new()
  pad.press('a')
  pad.write(0, 5)
  expect pad.waiting == 0
  pad.press('b')
  expect pad.read(1) == 'b'
}

test "other accesses leave the keys alone" {
  var pad = Keypad.new()
  pad.press('a')
  for register in 1..256 { pad.write(u8(register), 1) }
  for register in 2..256 { expect pad.read(u8(register)) == 0xff }
  expect pad.waiting == 1 and pad.read(1) == 'a'
}

test "an empty keypad's unused registers read as FF too" {
  var pad = Keypad.new()
  expect pad.read(0) == 0 and pad.read(1) == 0
  for register in 2..256 { expect pad.read(u8(register)) == 0xff }
}

// A step presses or takes several keys, so that the ring often fills up, empties and wraps around.
type Burst = Int where 1 <= it <= 17
type Step = press(u8, Burst) | take_keys(Burst) | read(u8) | write(u8, u8)

fn read_plain(edit keys: List<u8>, register: u8) -> u8 {
  match register {
    0 => u8(keys.size)
    1 => if keys.is_empty() { 0 } else { keys.remove(0) }
    else => 0xff
  }
}

test "the keypad agrees with a plain list" (steps: List<Step>) {
  var pad = Keypad.new(), keys = List<u8>()
  for step in steps {
    match step {
      :press(first, count) => for later in 0..count {
        byte = u8.wrap(first + later)
        if byte == 0 {
          pad.press(byte)
        } else if keys.size == 16 {
          expect pad.press(byte) fails Full {}
        } else {
          pad.press(byte)
          keys.push(byte)
        }
      }
      :take_keys(count) => for _ in 0..count { expect pad.read(1) == read_plain(edit keys, 1) }
      :read(register) => expect pad.read(register) == read_plain(edit keys, register)
      :write(register, value) => {
        pad.write(register, value)
        if register == 0 { keys.clear() }
      }
    }

    expect pad.waiting == keys.size
    expect pad.look_at_register(0) == u8(keys.size)
    expect pad.look_at_register(1) == (keys.first() else 0)
  }
}

test "it saves just the waiting keys and takes them back, wherever its ring starts" {
  var pad = Keypad.new(), other = Keypad.new()
  for _ in 0..each(0..16) {
    pad.press('x')
    _ = pad.read(1)
  }

  keys = List.filled_by(each(0, 1, 15, 16), at => u8(0xff - at))
  for key in keys { pad.press(key) }
  expect pad.save() == keys

  other.press('y')
  other.restore(other.decode(keys) else panic("the keys were refused"))
  for key in keys { expect other.read(1) == key }
  expect other.read(1) == 0
}

test "it refuses to take back a key of 0, or 17 keys" {
  pad = Keypad.new()
  expect pad.decode([0]) is none
  expect pad.decode(['a', 0, 'b']) is none
  expect pad.decode([1; 17]) is none
}
