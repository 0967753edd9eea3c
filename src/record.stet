// One wash record: its fields, its nine bytes, and which of two is newer. FORMAT.md has the layout.
must not panic

import crc

pub const record_size = 9

// Stands in place of the sequence number while a record is being written.
pub const unfinished_mark: u8 = 0xff

const sequence_count = 255

pub type Sequence = u8 where it < sequence_count

// `day` counts from 2000-01-01.
pub data Record { sequence: Sequence, washes: u16, day: u16 }

pub type Reading = intact(Record) | unfinished | damaged

pub fn next_sequence(sequence: Sequence) -> Sequence {
  claim is_newer(result, sequence) and not is_newer(sequence, result)

  (sequence + 1) % sequence_count
}

// Sequence numbers form a circle, and a number is newer if it's less than halfway round ahead.
pub fn is_newer(sequence: Sequence, other: Sequence) -> Bool {
  claim result == (other < sequence <= Int(other) + 127 or Int(sequence) + 128 <= other)

  ahead = (Int(sequence) - other).floor_mod(sequence_count)
  1 <= ahead <= sequence_count / 2
}

pub fn encode(record: Record) -> [u8; record_size] {
  claim decode(result) == :intact(record)

  var bytes = [u8(0); record_size]
  bytes[0] = record.sequence
  bytes.store_be16(1, record.washes)
  bytes.store_be16(3, record.day)
  bytes.store_be32(5, crc.crc32(0, bytes[..5]))
  bytes
}

pub fn decode(bytes: [u8]) -> Reading {
  require bytes.size == record_size

  claim (result is :intact(_))
    == (bytes[0] != 0xff and bytes.load_be32(5) == crc.crc32_of(0, bytes[..5]))
  claim (result == :unfinished) == (bytes[0] == 0xff)
  claim if result is :intact(held) {
    held.sequence == bytes[0]
      and held.washes == 256 * Int(bytes[1]) + bytes[2]
      and held.day == 256 * Int(bytes[3]) + bytes[4]
  }

  if bytes[0] == unfinished_mark { return :unfinished }
  if bytes.load_be32(5) != crc.crc32(0, bytes[..5]) { return :damaged }
  :intact(Record { sequence: bytes[0], washes: bytes.load_be16(1), day: bytes.load_be16(3) })
}
