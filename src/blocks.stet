// Block contents that are known to be right. Only `verify` can make them.
import sha256

// What the catalog records of a block. `name` is its name on every server.
pub data Record { name: Text, size: Size, checksum: [u8; 32] }

pub type Verified { pub readonly record: Record, pub readonly bytes: List<u8> }
  claim @bytes.size == @record.size and sha256.sha256(@bytes) == @record.checksum

pub fn verify(record: Record, take bytes: List<u8>) -> Verified? {
  claim (result is not none)
    == ((old bytes).size == record.size and sha256.sha256(old bytes) == record.checksum)
  claim if result is some(block) { block.record == record and block.bytes == old bytes }

  if bytes.size != record.size or sha256.sha256(bytes) != record.checksum { return none }
  Verified { record, bytes }
}

// Returns the XOR of `sources`, or none if that isn't the block that `record` describes.
pub fn rebuild(record: Record, sources: [Verified]) -> Verified? {
  require every source in sources { source.bytes.size == record.size }
  claim if result is some(block) { block.record == record }

  var bytes = List.filled(record.size, u8(0))
  for source in sources {
    for at in 0..record.size { bytes[at] ^= source.bytes[at] }
  }

  verify(record, bytes)
}
