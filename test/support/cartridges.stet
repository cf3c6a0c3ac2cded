// Makes cartridges, for both the unit tests and the scripts.
import crc

// Makes the last 8 bytes xz's CRC-64 of the rest. A save ends that way too, so this also mends one.
pub fn seal(edit bytes: [u8]) {
  require bytes.size >= 8

  bytes.store_le64(bytes.size - 8, crc.crc64(0, bytes[..bytes.size - 8]))
}

// A text, filler, and then a seal. All such blocks of one size have the same CRC-64.
pub fn block(text: Str, size: Size, filler: u8 = 0) -> List<u8> {
  require text.size <= size - 8

  var bytes = List.filled(size, filler)
  bytes[..text.size].copy_from(text)
  seal(edit bytes)
  bytes
}

pub fn zeros_ending_in(last_byte: u8, size: Size) -> List<u8> {
  var cartridge = List.filled(size, u8(0))
  cartridge[size - 1] = last_byte
  cartridge
}
