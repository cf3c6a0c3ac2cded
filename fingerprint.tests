import crc
import xxh

test "taking a cartridge in pieces gives the sums of the whole" {
  size = each(0, 1, 3) * piece_size + each(0, 1, 31, 32, piece_size - 1)
  cartridge = List.filled_by(size, at => u8(at % 251))
  expect Fingerprint.of_cartridge(cartridge) == Fingerprint {
    size: u64(size),
    checksum: crc.crc64(0, cartridge),
    hash: xxh.xxh64(cartridge),
  }
}
