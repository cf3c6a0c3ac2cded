// How a save recognizes its cartridge.
import crc
import xxh { Xxh64 }

must not panic

// The checksum, a CRC-64, is certain to change with any one byte. But a block that ends in its own
// CRC-64 leaves it the same whatever the block holds. The hash, an XXH64, has no such blind spot,
// and no such certainty.
pub data Fingerprint { size: u64, checksum: u64, hash: u64 }

// A piece this small is still in the cache for the second sum, so the cartridge is fetched once.
const piece_size = 0x4000

pub fn Fingerprint.of_cartridge(cartridge: [u8]) -> Fingerprint {
  claim result.size == cartridge.size and result.checksum == crc.crc64_of(0, cartridge)
  claim result.hash == xxh.xxh64_spec(cartridge, 0)

  var checksum = u64(0), hasher = Xxh64.new(), done = 0
  while done < cartridge.size {
    invariant checksum == crc.crc64_of(0, cartridge[..done])
    invariant hasher.hash_after(cartridge[done..]) == xxh.xxh64_spec(cartridge, 0)

    piece = cartridge[done..].first_items(piece_size)
    spec before = hasher
    checksum = crc.crc64(checksum, piece)
    hasher.add(piece)
    done += piece.size
    proof xxh.adds_concatenate64(before, hasher, piece, cartridge[done..])
  }

  Fingerprint { size: u64(cartridge.size), checksum, hash: hasher.digest() }
}
