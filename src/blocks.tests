import codec

fn record_of(bytes: [u8]) -> Record {
  Record { name: "block", size: bytes.size, checksum: sha256.sha256(bytes) }
}

fn block_of(bytes: [u8]) -> Verified {
  verify(record_of(bytes), copy bytes) else panic("a block matches its own record")
}

test "the checksum is SHA-256" {
  expect codec.hex(block_of("abc").record.checksum)
    == "ba7816bf8f01cfea414140de5dae2223b00361a396177a9cb410ff61f20015ad"
}

test "a block is refused if any bit, or its size, is wrong" {
  var bytes = copy "pulsar".bytes
  record = record_of(bytes)
  expect verify(record, bytes + [0]) is none
  bytes[each(0..6)] ^= u8(1) << each(0..8)
  expect verify(record, bytes) is none
}

test "a block is rebuilt from the rest of its stripe, and from nothing less" {
  stripe = [block_of([1, 2, 3]), block_of([16, 2, 255]), block_of([0, 7, 1])]
  parity = record_of([17, 7, 253])
  expect rebuild(parity, stripe) is some(block) and block.bytes == [17, 7, 253]
  expect rebuild(parity, stripe[1..]) is none
}
