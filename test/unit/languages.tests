// Moves saves between cartridges that carry their own checksums.
import codec
import crc
import /test/support/buses { Constructor, new_bus }
import ./helpers { expect_refusal, inverted, read_all }

const mebibyte = 1 << 20
const french = "Bonjour"
const german = "Guten Morgen"

fn padded(bytes: [u8], size: Size, filler: u8 = 0) -> List<u8> {
  bytes + List.filled(size - bytes.size, filler)
}

// The text, zeros, and then xz's CRC-64 of those.
fn block(text: Str, size: Size) -> List<u8> {
  var bytes = padded(text, size - 8)
  bytes.put_le64(crc.crc64(0, bytes))
  bytes
}

fn ending(bytes: [u8]) -> Text { codec.hex(bytes.last_items(8)) }

test "the blocks end as the owner's do" {
  expect ending(block(french, mebibyte)) == "4e314b3244bbe013"
  expect ending(block(german, mebibyte)) == "b37acf986d78b70b"
  expect ending(block(french, 24)) == "667d68fd77e7ea76"
  expect ending(block(german, 24)) == "7a62d999c707f1ea"
}

fn make_save(cartridge: [u8], constructor: Constructor) -> List<u8> {
  var bus = new_bus(cartridge, constructor)
  bus.write(0x0010, 0x5a)
  bus.keypad.press(0x41)
  bus.save()
}

fn expect_restored(save: [u8], cartridge: [u8], constructor: Constructor) {
  var bus = new_bus(cartridge, constructor)
  bus.restore(save)
  expect read_all(edit bus, [0x4010, 0x7100, 0x7101]) == [0x5a, 1, 0x41]
}

fn expect_other_cartridge(save: [u8], cartridge: [u8], constructor: Constructor) {
  var bus = new_bus(cartridge, constructor)
  expect_refusal(edit bus, save, :other_cartridge)
  expect read_all(edit bus, [0x0010, 0x7100]) == [0, 0]
}

type Shape = whole | tiny | tiny_then_padding | every_bank | one_bank | whole_by_crc32

fn Shape.cartridge(self, text: Str) -> List<u8> {
  match self {
    :whole => block(text, mebibyte)
    :tiny => block(text, 24)
    :tiny_then_padding => padded(block(text, 24), mebibyte, 0xff)
    :every_bank => List.filled(64, block(text, 0x4000)).flat_map(bank => bank)
    :one_bank => padded(padded([], 5 * 0x4000) + block(text, 0x4000), mebibyte)
    :whole_by_crc32 => {
      var bytes = padded(text, mebibyte - 4)
      bytes.put_le32(crc.crc32(0, bytes))
      bytes
    }
  }
}

test "a save is restored in its own language, and refused in the other" {
  shape = each(Shape.all)
  (own, other) = each((french, german), (german, french))
  save = make_save(shape.cartridge(own), each(Constructor.all))
  constructor = each(Constructor.all)
  expect_restored(save, shape.cartridge(own), constructor)
  expect_other_cartridge(save, shape.cartridge(other), constructor)
}

// Changing to another CRC would only move the trouble to the cartridges that carry that one.
type Checksum = xz | nvme | iso | gzip | iscsi

const nvme_crc = crc.Crc64.of(0x9a6c_9329_ac4b_c9b5)
const iso_crc = crc.Crc64.of(0xd800_0000_0000_0000)

fn Checksum.of(self, bytes: [u8]) -> List<u8> {
  match self {
    :xz => copy crc.crc64(0, bytes).le_bytes()[..]
    :nvme => copy (~nvme_crc.update_raw(~u64(0), bytes)).le_bytes()[..]
    :iso => copy (~iso_crc.update_raw(~u64(0), bytes)).le_bytes()[..]
    :gzip => copy crc.crc32(0, bytes).le_bytes()[..]
    :iscsi => copy crc.crc32c(0, bytes).le_bytes()[..]
  }
}

// A piece of two cartridges at once, which has the same size in both.
type Piece = filler(u16, u8) | phrase(List<(u8, u8)>, u16, Checksum) | checksum_so_far(Checksum)

fn assemble(pieces: [Piece], is_first: Bool) -> List<u8> {
  var cartridge = List<u8>()
  for piece in pieces {
    match piece {
      :filler(size, byte) => cartridge.grow_by(size, byte)
      :phrase(letters, zeros, checksum) => {
        var bytes = letters.map(pair => if is_first { pair.0 } else { pair.1 })
        bytes.grow_by(zeros, 0)
        cartridge.extend(bytes + checksum.of(bytes))
      }
      :checksum_so_far(checksum) => cartridge.append(checksum.of(cartridge))
    }
  }

  cartridge
}

test "only an equal cartridge takes a save, whatever checksums it carries" (
  pieces: List<Piece>,
  saver: Constructor,
  restorer: Constructor,
) {
  first = assemble(pieces, is_first: true)
  second = assemble(pieces, is_first: false)
  save = make_save(first, saver)
  expect_restored(save, first, restorer)
  if second != first { expect_other_cartridge(save, second, restorer) }
}

// What `make_save` gave in version 1, with the whole French block. People have files like this.
fn old_save() -> List<u8> {
  var save = concat(["PHRSBUS", [1]])
  for field in [u64(1), 65, mebibyte, 0xb66a_7365_4282_cac0] { save.put_le64(field) }
  save.put_le16(0)
  save.append(padded(padded([], 0x10) + [0x5a], 0x2000))
  save.extend(concat([[0x41], " ".repeat(64), [0]]))
  save.extend([0x7c, 0x38, 0x8d, 0x26, 0x31, 0x41, 0xe8, 0x03])
  save
}

test "a save of version 1 is restored or refused as it always was" {
  constructor = each(Constructor.all)
  expect old_save().size == 8308
  expect_restored(old_save(), block(french, mebibyte), constructor)
  expect_restored(old_save(), block(german, mebibyte), constructor)  // It can't tell them apart.
  expect_other_cartridge(old_save(), inverted(block(french, mebibyte), mebibyte - 1), constructor)
  expect_other_cartridge(old_save(), block(french, 24), constructor)
}

test "saving again after an old save gives a new one, which tells the languages apart" {
  constructor = each(Constructor.all)
  var bus = new_bus(block(french, mebibyte), constructor)
  bus.restore(old_save())
  save = bus.save()
  expect save == make_save(block(french, mebibyte), each(Constructor.all))
  expect save.size == 8316 and ending(save) == "1e9d59cf310124e9"  // As another program made it.
  expect_other_cartridge(save, block(german, mebibyte), constructor)
}

test "an old or a new save is refused if it's damaged, or given another version" {
  set_time_limit(120s)
  constructor = each(Constructor.all)
  cartridge = block(french, mebibyte)
  var save = if each(true, false) { old_save() } else { make_save(cartridge, constructor) }
  var bus = new_bus(cartridge, constructor)
  for size in 0..save.size { expect_refusal(edit bus, save[..size], :damaged) }
  expect_refusal(edit bus, save + [0], :damaged)
  for at in 0..save.size { expect_refusal(edit bus, inverted(save, at), :damaged) }
  for _ in 0..255 {
    save[7] +%= 1
    expect_refusal(edit bus, save, :damaged)
  }
}
