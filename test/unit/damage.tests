// Damages saves of both versions.
import /test/support/buses { Constructor, Phrasebook, new_bus }
import /test/support/cartridges { block, seal }
import ./helpers { each_bus, megabyte }
import ./save_helpers {
  blank_save, bus_in_use, expect_refusal, french, inverted, make_save, mebibyte, old_save,
}

// Cuts the save short at each size, lengthens it, inverts each byte, and tries each other version.
fn expect_damage_refused(edit bus: Phrasebook, save: [u8]) {
  for size in 0..save.size { expect_refusal(edit bus, save[..size], :damaged) }
  expect_refusal(edit bus, save + [0], :damaged)
  for at in 0..save.size { expect_refusal(edit bus, inverted(save, at), :damaged) }

  var other_version = copy save
  for _ in 0..255 {
    other_version[7] +%= 1
    expect_refusal(edit bus, other_version, :damaged)
  }
}

test "a save that's cut short, lengthened or changed in one byte is refused as damaged" {
  var bus = new_bus(megabyte)
  expect_damage_refused(edit bus, bus_in_use().save())
}

test "an old or a new save is refused if it's damaged, or given another version" {
  set_time_limit(120s)
  constructor = each(Constructor.all)
  cartridge = block(french, mebibyte)
  save = if each(true, false) { old_save() } else { make_save(cartridge, constructor) }
  var bus = new_bus(cartridge, constructor)
  expect_damage_refused(edit bus, save)
}

test "a change to the cartridge's checksum or hash is damage, until the save is sealed again" {
  var bus = each_bus([]), save = inverted(blank_save(), each(32, 8299))
  expect_refusal(edit bus, save, :damaged)
  seal(edit save)
  expect_refusal(edit bus, save, :other_cartridge)
}
