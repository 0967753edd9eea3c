// Images that several modules' tests use.
import codec
import time { Date }
import ./days
import ./record { Record, Sequence }
import ./tag { Image }

pub const example_item: u64 = 0xe004_0150_1234_5678

// FORMAT.md's example, as it was created on 2027-01-06 with no washes, and after its wash on
// 2027-01-08. These stay in hex, so that they check the layout without the program's help.
pub const created_hex = "4c01e0040150123456789fea5783" + "000000268b7f962e91" + "ffffffffffffffffff"
pub const washed_hex = "4c01e0040150123456789fea5783" + "000000268b7f962e91" + "010001268daa57c823"

pub fn bytes_of(hex: Str) -> List<u8> { codec.from_hex(hex) else panic("a sample isn't hex") }

pub fn day_of(date: Str) -> u16 {
  parsed = Date.parse(date) else panic("a sample's date isn't a date")
  days.from_date(parsed) else panic("a sample's date doesn't fit in a record")
}

// What a slot may hold: a record, one with a wrong checksum, or any bytes at all.
pub type Contents = intact(Record) | spoiled(Record) | noise([u8; 9])

fn Contents.bytes(self) -> [u8; 9] {
  match self {
    :intact(held) => record.encode(held)
    :spoiled(held) => {
      var bytes = record.encode(held)
      bytes[8] ^= 1
      bytes
    }
    :noise(bytes) => bytes
  }
}

pub fn intact(sequence: Sequence, washes: u16, date: Str) -> Contents {
  :intact(Record { sequence, washes, day: day_of(date) })
}

// The record was written with these values, and then a bit of its count flipped.
pub fn damaged(sequence: Sequence, washes: u16, date: Str) -> Contents {
  var bytes = intact(sequence, washes, date).bytes()
  bytes[2] ^= 0x40
  :noise(bytes)
}

// Puts the mark of an unfinished record in place of the sequence number.
pub fn unfinished(contents: Contents) -> Contents {
  var bytes = contents.bytes()
  bytes[0] = 0xff
  :noise(bytes)
}

pub fn image_of(a: Contents, b: Contents, item: u64 = example_item) -> Image {
  var image = tag.create(item, 0, 0)
  image[14..23].copy_from(a.bytes())
  image[23..32].copy_from(b.bytes())
  image
}

// Returns the contents of a tag's file.
pub fn tag_of(item: u64, a: Contents, b: Contents) -> List<u8> { copy image_of(a, b, item)[..] }

// Returns the contents of a tag's file as `create` leaves it.
pub fn new_tag(item: u64, washes: u16, date: Str) -> List<u8> {
  copy tag.create(item, washes, day_of(date))[..]
}
