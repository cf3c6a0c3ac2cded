// Saves and restores a bus that has the supplied devices.
import codec
import crc
import phrasebus { RestoreError }
import xxh
import phrasebus/keypad { Full }
import /test/support/buses { Constructor, Phrasebook, new_bus }
import ./helpers { each_bus, megabyte, press_all, ragged_cartridge, read_all, write_all }
import ./save_helpers { blank_save, bus_in_use, expect_refusal, inverted }

fn expect_answers_of_bus_in_use(edit bus: Phrasebook) {
  expect read_all(edit bus, [0x4010, 0x1fff, 0x0011]) == [0x5a, 0xa5, 0]
  expect read_all(edit bus, [0x7000, 0x7001, 0x8000, 0xbfff, 0xc001]) == [0x3f, 0, 0x50, 0x94, 1]
  expect read_all(edit bus, [0x7200, 0x7100, 0x7101, 0x7101, 0x7101]) == [2, 2, 0x62, 0x63, 0]
  expect bus.display.line(0) == "Hi" + " ".repeat(30)
  expect bus.display.line(1) == " ".repeat(32)
}

test "saving changes nothing, and a bus that was made either way picks up from the save" {
  var bus = bus_in_use(each(Constructor.all)), other = each_bus(megabyte)
  save = bus.save()
  expect bus.save() == save and save.size <= 8400
  expect_answers_of_bus_in_use(edit bus)
  other.restore(save)
  expect_answers_of_bus_in_use(edit other)
}

test "a restore undoes all that came after the save, as often as it's asked to" {
  var bus = bus_in_use(each(Constructor.all))
  save = bus.save()
  write_all(edit bus, [(0x0010, 0), (0x0011, 0x77), (0x7000, 2), (0x7202, 0)])
  bus.keypad.press(0x7a)
  expect bus.read(0x8000) == 0x8a
  for _ in 0..2 {
    bus.restore(save)
    expect_answers_of_bus_in_use(edit bus)
  }
}

test "a full keypad and a missing bank are saved, whatever led to them" {
  var wrapped = new_bus(megabyte), direct = each_bus(megabyte)
  for key in 0x01..=0x10 { wrapped.keypad.press(u8(key)) }
  for _ in 0..5 { _ = wrapped.read(0x7101) }
  for key in 0x11..=0x15 { wrapped.keypad.press(u8(key)) }
  for key in 0x06..=0x15 { direct.keypad.press(u8(key)) }
  writes: List<(u16, u8)> = [(0x7000, 0x34), (0x7001, 0x12), (0x7200, 0x3f)]
  write_all(edit wrapped, writes)
  write_all(edit direct, writes)
  save = wrapped.save()
  expect save == direct.save() and save.size == 8331

  var bus = bus_in_use()
  bus.restore(save)
  expect bus.keypad.press(0xff) fails Full {}
  expect read_all(edit bus, [0x7000, 0x7001, 0x8000, 0x0010, 0x7200]) == [0x34, 0x12, 0xff, 0, 0x3f]
  for key in 0x06..=0x15 { expect bus.read(0x7101) == key }
  expect bus.read(0x7101) == 0
}

test "a save is refused with any other cartridge, though damage is reported first" {
  save = bus_in_use().save()
  for cartridge in [
    inverted(megabyte, 0xf_ffff),
    inverted(megabyte, 0x8_0000),
    megabyte + [0xff],
    [],
  ] {
    var bus = each_bus(cartridge)
    expect_refusal(edit bus, save, :other_cartridge)
    expect read_all(edit bus, [0x0010, 0x7000]) == [0, 0]
    expect_refusal(edit bus, save[..save.size - 1], :damaged)
  }
}

test "a bus with an empty cartridge can be saved and restored" {
  var bus = new_bus([]), other = each_bus([])
  bus.write(0x2000, 1)
  other.restore(bus.save())
  expect read_all(edit other, [0x0000, 0x8000, 0xc000]) == [1, 0xff, 0xff]
}

test "a new bus with an empty cartridge always gives the same bytes" {
  save = each_bus([]).save()
  expect save.size == 8315
  expect codec.hex(save.last_items(16)) == "99e9d85137db46ef" + "4ebdae47dbdd497a"
}

test "what was done and then undone leaves no trace in a save" {
  var bus = each_bus([])
  press_all(edit bus, [0x61, 0x62])
  write_all(edit bus, [(0x7100, 0), (0x7201, 0x48), (0x7202, 0)])
  write_all(edit bus, [(0x0010, 0x5a), (0x4010, 0), (0x7001, 0x12), (0x7001, 0)])
  expect bus.save() == blank_save()
}

test "an empty cartridge reads like the single byte FF, but a look or a save tells them apart" {
  var empty = each_bus([]), single = each_bus([0xff])
  expect empty.read(0xc000) == 0xff and single.read(0xc000) == 0xff
  expect empty.look(0xc000) is none and single.look(0xc000) == 0xff
  expect_refusal(edit empty, single.save(), :other_cartridge)
  expect_refusal(edit single, empty.save(), :other_cartridge)
}

test "a restore brings back a last bank that's cut short, and a control code on the display" {
  var saved = each_bus(ragged_cartridge), bus = each_bus(ragged_cartridge)
  write_all(edit saved, [(0x7000, 0x10), (0x7201, 0x1b), (0x7200, 0)])
  bus.restore(saved.save())
  expect read_all(edit bus, [0x8000, 0xa000, 0xa001]) == [0x64, 0x09, 0xff]
  expect bus.look(0xa000) == 0x09 and bus.look(0xa001) is none
  expect bus.look(0x7201) == 0x1b
  expect bus.display.line(0) == "�" + " ".repeat(31)
}

// Follows README.md's layout, with RAM full of 7s, bank 1, and any bytes for the devices.
fn hand_made_save(version: u8, cartridge: [u8], keys: [u8], screen: [u8]) -> List<u8> {
  var save = concat(["PHRSBUS", [version]])
  for size in [keys.size, screen.size, cartridge.size] { save.put_le64(u64(size)) }
  save.put_le64(crc.crc64(0, cartridge))
  save.put_le16(1)
  save.grow_by(0x2000, 7)
  save.extend(keys + screen)
  if version == 2 { save.put_le64(xxh.xxh64(cartridge)) }
  save.put_le64(crc.crc64(0, save))
  save
}

test "a save that's made by hand is restored, and then saved as the same in version 2" {
  save = hand_made_save(each(1, 2), megabyte, [1; 16], [63; 65])
  var bus = bus_in_use(each(Constructor.all))
  bus.restore(save)
  expect bus.save() == hand_made_save(2, megabyte, [1; 16], [63; 65])
  expect read_all(edit bus, [0x1fff, 0x7000, 0x7100, 0x7200]) == [7, 1, 16, 63]
}

test "an impossible state is refused, though another cartridge is reported first" {
  var bus = bus_in_use(), other = new_bus([])
  version = each(u8(1), 2)
  for save in [
    hand_made_save(version, megabyte, [1; 16], [64; 65]),
    hand_made_save(version, megabyte, [1; 16], [63; 64]),
    hand_made_save(version, megabyte, [1; 17], [63; 65]),
    hand_made_save(version, megabyte, [1, 0], [63; 65]),
  ] {
    expect_refusal(edit bus, save, :device_refused)
    expect_refusal(edit other, save, :other_cartridge)
  }

  expect_answers_of_bus_in_use(edit bus)
}

test "each reason has a plain message" {
  expect RestoreError.all.map(reason => "{reason}") == [
    "the bytes aren't a whole, undamaged save of a known version",
    "the save was made with another cartridge",
    "a device refused its part of the save",
  ]
}
