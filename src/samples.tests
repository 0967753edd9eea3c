// Images that several modules' tests use.
import codec
import ./record { Record }
import ./tag { Image }

pub const example_item: u64 = 0xe004_0150_1234_5678

// FORMAT.md's example, before and after its wash.
pub const created_hex = "4c01e0040150123456789fea5783" + "000000268b7f962e91" + "ffffffffffffffffff"
pub const washed_hex = "4c01e0040150123456789fea5783" + "000000268b7f962e91" + "010001268daa57c823"

pub fn bytes_of(hex: Str) -> List<u8> { codec.from_hex(hex) else panic("a sample isn't hex") }

// What a slot may hold: a record, one with a wrong checksum, or any bytes at all.
pub type Contents = intact(Record) | spoiled(Record) | noise([u8; 9])

fn Contents.bytes(self) -> [u8; 9] {
  match self {
    :intact(held) => record.encode(held)
    :spoiled(held) => {
      var bytes = record.encode(held)
      bytes[8] ^= 1
      bytes
    }
    :noise(bytes) => bytes
  }
}

pub fn image_of(a: Contents, b: Contents) -> Image {
  var image = tag.create(example_item, 0, 0)
  image[14..23].copy_from(a.bytes())
  image[23..32].copy_from(b.bytes())
  image
}
