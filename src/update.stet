// The bytes that record a wash, in an order that's safe to cut off anywhere.
must not panic

import ./record { Record, record_size }
import ./tag { Image, Problem, image_size }

// The sequence byte is written twice.
const write_count = record_size + 1

pub type Offset = Int where 0 <= it < image_size
pub data Write { at: Offset, byte: u8 }
pub type Plan = [Write; write_count]

// Returns the writes that add one wash. Each has to be finished before the next is started.
pub fn plan(image: Image, day: u16) -> Plan {
  current = tag.trusted(image) else fail Problem.no_intact_record
  washes = current.record.washes.checked_add(1) else fail Problem.count_is_full
  sequence = record.next_sequence(current.record.sequence)
  bytes = record.encode(Record { sequence, washes, day })
  start = current.slot.other().start

  // The mark goes on first and is replaced last. Without it, a mixture of two records would be
  // trusted whenever its checksum happened to match.
  var writes = [Write { at: start, byte: record.unfinished_mark }; write_count]
  for i in 1..record_size { writes[i] = Write { at: start + i, byte: bytes[i] } }
  writes[record_size] = Write { at: start, byte: sequence }
  writes
}

// Returns what the tag holds after these writes.
pub fn apply(image: Image, writes: [Write]) -> Image {
  var written = image
  for write in writes { written[write.at] = write.byte }
  written
}
