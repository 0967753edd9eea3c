const example = Record { sequence: 1, washes: 1, day: 9869 }

test "record B of FORMAT.md's example" {
  expect encode(example) == [0x01, 0x00, 0x01, 0x26, 0x8d, 0xaa, 0x57, 0xc8, 0x23]
}

test "a record reads back as it was written" (record: Record) {
  expect decode(encode(record)) == :intact(record)
}

test "erased memory is never an intact record" {
  expect decode([u8(0xff); 9]) == :unfinished
  expect decode([u8(0); 9]) == :damaged
}

test "a marked record is unfinished even if its checksum matches" {
  var bytes = encode(example)
  bytes[0] = 0xff
  bytes.store_be32(5, crc.crc32(0, bytes[..5]))
  expect decode(bytes) == :unfinished
}

test "a change to any one byte is noticed" {
  for at in 0..9 {
    for flipped in 1..=255 {
      var bytes = encode(example)
      bytes[at] ^= u8(flipped)
      expect decode(bytes) is not :intact(_)
    }
  }
}

test "the sequence wraps from 254 to 0" {
  expect next_sequence(253) == 254 and next_sequence(254) == 0
  expect is_newer(0, 254) and not is_newer(254, 0)
}

test "a number is newer for 127 steps, and then older" {
  for start in 0..255 {
    var later = Sequence(start)
    for steps in 0..255 {
      expect is_newer(later, Sequence(start)) == (1 <= steps <= 127)
      later = next_sequence(later)
    }
  }
}
