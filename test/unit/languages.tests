// Moves saves between cartridges that carry their own checksums.
import crc
import /test/support/buses { Constructor }
import /test/support/cartridges { block }
import ./save_helpers {
  ending, expect_other_cartridge, expect_restored, french, german, make_save, mebibyte, padded,
}

test "the blocks end as the owner's do" {
  expect ending(block(french, mebibyte)) == "4e314b3244bbe013"
  expect ending(block(german, mebibyte)) == "b37acf986d78b70b"
  expect ending(block(french, 24)) == "667d68fd77e7ea76"
  expect ending(block(german, 24)) == "7a62d999c707f1ea"
}

type Shape = whole | tiny | tiny_then_padding | every_bank | one_bank | whole_by_crc32

fn Shape.cartridge(self, text: Str) -> List<u8> {
  match self {
    :whole => block(text, mebibyte)
    :tiny => block(text, 24)
    :tiny_then_padding => padded(block(text, 24), mebibyte, 0xff)
    :every_bank => List.filled(64, block(text, 0x4000)).flat_map(bank => bank)
    :one_bank => padded(padded([], 5 * 0x4000) + block(text, 0x4000), mebibyte)
    :whole_by_crc32 => {
      var bytes = padded(text, mebibyte - 4)
      bytes.put_le32(crc.crc32(0, bytes))
      bytes
    }
  }
}

test "a save is restored in its own language, and refused in the other" {
  shape = each(Shape.all)
  (own, other) = each((french, german), (german, french))
  save = make_save(shape.cartridge(own), each(Constructor.all))
  constructor = each(Constructor.all)
  expect_restored(save, shape.cartridge(own), constructor)
  expect_other_cartridge(save, shape.cartridge(other), constructor)
}

// Changing to another CRC would only move the trouble to the cartridges that carry that one.
type Checksum = xz | nvme | iso | gzip | iscsi

const nvme_crc = crc.Crc64.of(0x9a6c_9329_ac4b_c9b5)
const iso_crc = crc.Crc64.of(0xd800_0000_0000_0000)

fn Checksum.of(self, bytes: [u8]) -> List<u8> {
  match self {
    :xz => copy crc.crc64(0, bytes).le_bytes()[..]
    :nvme => copy (~nvme_crc.update_raw(~u64(0), bytes)).le_bytes()[..]
    :iso => copy (~iso_crc.update_raw(~u64(0), bytes)).le_bytes()[..]
    :gzip => copy crc.crc32(0, bytes).le_bytes()[..]
    :iscsi => copy crc.crc32c(0, bytes).le_bytes()[..]
  }
}

// A piece of two cartridges at once, which has the same size in both.
type Piece = filler(u16, u8) | phrase(List<(u8, u8)>, u16, Checksum) | checksum_so_far(Checksum)

fn assemble(pieces: [Piece], is_first: Bool) -> List<u8> {
  var cartridge = List<u8>()
  for piece in pieces {
    match piece {
      :filler(size, byte) => cartridge.grow_by(size, byte)
      :phrase(letters, zeros, checksum) => {
        var bytes = letters.map(pair => if is_first { pair.0 } else { pair.1 })
        bytes.grow_by(zeros, 0)
        cartridge.extend(bytes + checksum.of(bytes))
      }
      :checksum_so_far(checksum) => cartridge.append(checksum.of(cartridge))
    }
  }

  cartridge
}

test "only an equal cartridge takes a save, whatever checksums it carries" (
  pieces: List<Piece>,
  saver: Constructor,
  restorer: Constructor,
) {
  first = assemble(pieces, is_first: true)
  second = assemble(pieces, is_first: false)
  save = make_save(first, saver)
  expect_restored(save, first, restorer)
  if second != first { expect_other_cartridge(save, second, restorer) }
}
