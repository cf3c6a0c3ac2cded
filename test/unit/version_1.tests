// Restores saves of version 1, which the bus no longer writes.
import /test/support/buses { Constructor, new_bus }
import /test/support/cartridges { block }
import ./save_helpers {
  ending, expect_other_cartridge, expect_restored, french, german, inverted, make_save, mebibyte,
  old_save,
}

test "a save of version 1 is restored or refused as it always was" {
  constructor = each(Constructor.all)
  expect old_save().size == 8308
  expect_restored(old_save(), block(french, mebibyte), constructor)
  expect_restored(old_save(), block(german, mebibyte), constructor)  // It can't tell them apart.
  expect_other_cartridge(old_save(), inverted(block(french, mebibyte), mebibyte - 1), constructor)
  expect_other_cartridge(old_save(), block(french, 24), constructor)
}

test "saving again after an old save gives a new one, which tells the languages apart" {
  constructor = each(Constructor.all)
  var bus = new_bus(block(french, mebibyte), constructor)
  bus.restore(old_save())
  save = bus.save()
  expect save == make_save(block(french, mebibyte), each(Constructor.all))
  expect save.size == 8316 and ending(save) == "1e9d59cf310124e9"  // As another program made it.
  expect_other_cartridge(save, block(german, mebibyte), constructor)
}
