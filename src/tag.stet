// A tag's 32 bytes: creating them, and choosing the record to trust. FORMAT.md has the rules.
must not panic

import crc
import ./record { Reading, Record, record_size }

pub const image_size = 32

// The letter L, and the format's version.
const signature: u16 = 0x4c01

pub type Image = [u8; image_size]

pub table Slot | label: Str | start: Size {
  a            | "A"        | 14
  b            | "B"        | 23
}

pub fn Slot.other(self) -> Slot {
  if self == :a { :b } else { :a }
}

pub table Problem  | message: Str {
  wrong_size       | "not a linen tag image: it isn't 32 bytes long"
  wrong_signature  | "not a version 1 linen tag image: it doesn't begin with 4C 01"
  damaged_identity | "the item's identity is damaged"
  no_intact_record | "neither wash record is intact, so the wash count is unknown"
  count_is_full    | "the wash count is already 65535, the most that a tag can hold"
}

pub data Trusted { slot: Slot, record: Record }

pub fn create(identity: u64, washes: u16, day: u16) -> Image {
  claim has_good_header(result) and item(result) == identity
  claim trusted(result) == Trusted { slot: :a, record: Record { sequence: 0, washes, day } }
  claim every at in 23..32 { result[at] == 0xff }

  var image = [record.unfinished_mark; image_size]
  image.store_be16(0, signature)
  image.store_be64(2, identity)
  image.store_be32(10, crc.crc32(0, image[..10]))

  first = record.encode(Record { sequence: 0, washes, day })
  image[Slot.a.start..Slot.a.start + record_size].copy_from(first)
  image
}

// Accepts the bytes if their size, signature and identity are right, whatever the records hold.
pub fn parse(bytes: [u8]) -> Image {
  claim succeeds == has_good_header(bytes)
  claim if succeeds { result[..] == bytes }

  if bytes.size != image_size { fail Problem.wrong_size }
  if bytes.load_be16(0) != signature { fail Problem.wrong_signature }
  if bytes.load_be32(10) != crc.crc32(0, bytes[..10]) { fail Problem.damaged_identity }

  var image = [u8(0); image_size]
  image.copy_from(bytes)
  image
}

pub spec fn has_good_header(bytes: [u8]) -> Bool {
  bytes.size == 32
    and bytes[0] == 0x4c
    and bytes[1] == 0x01
    and bytes.load_be32(10) == crc.crc32_of(0, bytes[..10])
}

pub fn item(image: Image) -> u64 { image.load_be64(2) }

pub fn reading(image: Image, slot: Slot) -> Reading {
  claim result == if slot == :a { record.decode(image[14..23]) } else { record.decode(image[23..]) }

  record.decode(image[slot.start..slot.start + record_size])
}

// Returns the newest intact record, or none if neither is intact.
pub fn trusted(image: Image) -> Trusted? {
  claim (result is none)
    == (reading(image, :a) is not :intact(_) and reading(image, :b) is not :intact(_))

  // The answer is a record that's on the tag, and no intact record is newer.
  claim if result is some(chosen) { reading(image, chosen.slot) == :intact(chosen.record) }
  claim every slot: Slot {
    if result is some(chosen) and reading(image, slot) is :intact(rival) {
      not record.is_newer(rival.sequence, chosen.record.sequence)
    }
  }

  // Equal sequence numbers go to A.
  claim if result is some(chosen) and chosen.slot == :b and reading(image, :a) is :intact(rival) {
    chosen.record.sequence != rival.sequence
  }

  match (reading(image, :a), reading(image, :b)) {
    (:intact(a), :intact(b)) if record.is_newer(b.sequence, a.sequence) => Trusted {
      slot: :b,
      record: b,
    }
    (:intact(a), _) => Trusted { slot: :a, record: a }
    (_, :intact(b)) => Trusted { slot: :b, record: b }
    else => none
  }
}

// The records are as `create` leaves them.
pub fn is_new(image: Image) -> Bool {
  claim result
    == (trusted(image) is some(current)
      and current.slot == :a
      and current.record.sequence == 0
      and every at in 23..32 { image[at] == 0xff })

  reading(image, :a) is :intact(first)
    and first.sequence == 0
    and image[Slot.b.start..].all(byte => byte == record.unfinished_mark)
}

// Either record is of a wash on this day.
pub fn is_washed_on(image: Image, day: u16) -> Bool {
  claim result
    == (reading(image, :b) is :intact(b) and b.day == day
      or reading(image, :a) is :intact(a)
        and a.day == day
        and (a.sequence != 0 or trusted(image)?.slot == :a and reading(image, :b) is :intact(_)))

  Slot.all.any(slot => wash_in(image, slot)?.day == day)
}

// Returns the slot's record if it's intact and isn't taken for the tag's creation. Every 510th wash
// puts sequence 0 back in record A, and can only be told apart while it's trusted over record B.
fn wash_in(image: Image, slot: Slot) -> Record? {
  :intact(held) = reading(image, slot) else return none
  if slot == :b or held.sequence != 0 { return held }
  if trusted(image)?.slot == :a and reading(image, :b) is :intact(_) { held } else { none }
}
