// The bytes that record a wash, in an order that's safe to cut off anywhere.
must not panic

import ./record { Record, record_size }
import ./tag { Image, Problem, Slot, image_size }

// The sequence byte is written twice.
const write_count = record_size + 1

pub type Offset = Int where 0 <= it < image_size
pub data Write { at: Offset, byte: u8 }
pub type Plan = [Write; write_count]

// Returns the writes that add one wash. Each has to be finished before the next is started.
pub fn plan(image: Image, day: u16) -> Plan {
  claim succeeds == (tag.trusted(image) is some(before) and before.record.washes < 65_535)

  // Neither the identity nor the trusted record is touched.
  claim if succeeds and tag.trusted(image) is some(before) {
    every write in result {
      if before.slot == :a { 23 <= write.at } else { 14 <= write.at < 23 }
    }
  }

  // Until the last byte is written, the tag reads as it did before.
  claim if succeeds {
    every cut in 0..write_count {
      tag.trusted(apply(image, result[..cut])) == tag.trusted(image)
    }
  }

  // Meanwhile the other record isn't intact.
  claim if succeeds and tag.trusted(image) is some(before) {
    every cut in 1..write_count {
      tag.reading(apply(image, result[..cut]), before.slot.other()) == :unfinished
    }
  }

  // After that it has one more wash, on the given day.
  claim if succeeds { adds_one_wash(image, apply(image, result), day) }

  current = tag.trusted(image) else fail Problem.no_intact_record
  washes = current.record.washes.checked_add(1) else fail Problem.count_is_full
  sequence = record.next_sequence(current.record.sequence)
  bytes = record.encode(Record { sequence, washes, day })
  spare = current.slot.other()
  start = spare.start

  // The mark goes on first and is replaced last. Without it, a mixture of two records would be
  // trusted whenever its checksum happened to match.
  var writes = [Write { at: start, byte: record.unfinished_mark }; write_count]
  for i in 1..record_size { writes[i] = Write { at: start + i, byte: bytes[i] } }
  writes[record_size] = Write { at: start, byte: sequence }

  // Both lemmas start from the writes being in FORMAT.md's order.
  prove is_plan_for(writes, spare, bytes)
  prove every cut in 1..write_count { tag.trusted(apply(image, writes[..cut])) == current } by {
    cut_short(image, writes, spare, bytes, cut)
  }

  prove every cut in 1..write_count {
    tag.reading(apply(image, writes[..cut]), spare) == :unfinished
  } by {
    cut_short(image, writes, spare, bytes, cut)
  }

  proof completed(image, writes, spare, bytes)
  writes
}

// `--resume` recognizes a finished wash while it's the last thing written to the tag. It doesn't
// take one that was cut off for a wash, unless the tag already had one on that day.
pub proof fn resume_sees_just_finished_washes(image: Image, day: u16) {
  claim if plan(image, day) returns writes { tag.is_washed_on(apply(image, writes), day) }
  claim if plan(image, day) returns writes and not tag.is_washed_on(image, day) {
    every cut in 0..write_count { not tag.is_washed_on(apply(image, writes[..cut]), day) }
  }
}

// `--resume` still recognizes a wash after one more on any day, whether that finished or was cut
// off. The exception is a wash that puts sequence 0 back in record A, as every 510th does.
pub proof fn resume_sees_past_another_wash(image: Image, day: u16, other_day: u16) {
  claim if plan(image, day) returns writes
      and tag.trusted(apply(image, writes)) is some(wash)
      and (wash.slot == :b or wash.record.sequence != 0)
      and plan(apply(image, writes), other_day) returns more {
    every cut in 0..=write_count {
      tag.is_washed_on(apply(apply(image, writes), more[..cut]), day)
    }
  }
}

// The new image is the same item's, and reads as one more wash than the earlier one, on this day.
pub spec fn adds_one_wash(earlier: Image, later: Image, day: u16) -> Bool {
  later[..14] == earlier[..14]
    and tag.trusted(earlier) is some(before)
    and tag.trusted(later) is some(after)
    and after.record.washes == before.record.washes + 1
    and after.record.day == day
    and after.record.sequence == (before.record.sequence + 1) % 255
}

// Returns what the tag holds after these writes.
pub fn apply(image: Image, writes: [Write]) -> Image {
  claim holds_writes(result, image, writes, writes.size)

  var written = image
  for write in writes { written[write.at] = write.byte }
  written
}

// After the first `done` writes, each byte is the last that was written there, or else is
// unchanged.
spec fn holds_writes(written: Image, image: Image, writes: [Write], done: Int) -> Bool {
  0 <= done <= writes.size
    and (every at in 0..image_size {
      written[at] == image[at] or any i in 0..done { writes[i].at == at }
    })
    and (every i in 0..done {
      written[writes[i].at] == writes[i].byte
        or any later in i + 1..done { writes[later].at == writes[i].at }
    })
}

// The writes put these bytes in the slot, in the order that FORMAT.md gives.
spec fn is_plan_for(writes: Plan, slot: Slot, bytes: [u8; record_size]) -> Bool {
  writes[0] == Write { at: slot.start, byte: 0xff }
    and (every i in 1..9 {
      writes[i].at == slot.start + i and writes[i].byte == bytes[i]
    })
    and writes[9] == Write { at: slot.start, byte: bytes[0] }
}

// Between the first write and the last, the slot is marked and the other reads as before.
proof fn cut_short(image: Image, writes: Plan, slot: Slot, bytes: [u8; record_size], cut: Int) {
  require is_plan_for(writes, slot, bytes), 1 <= cut < write_count
  claim tag.reading(apply(image, writes[..cut]), slot) == :unfinished
  claim tag.reading(apply(image, writes[..cut]), slot.other()) == tag.reading(image, slot.other())
}

// After the last write, the slot holds the new record and the other reads as before.
proof fn completed(image: Image, writes: Plan, slot: Slot, bytes: [u8; record_size]) {
  require is_plan_for(writes, slot, bytes)
  claim tag.reading(apply(image, writes), slot) == record.decode(bytes)
  claim tag.reading(apply(image, writes), slot.other()) == tag.reading(image, slot.other())
}
