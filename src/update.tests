import ./samples { Contents, bytes_of, created_hex, example_item, image_of, washed_hex }
import ./tag { Trusted }

test "FORMAT.md's example, byte by byte" {
  image = tag.parse(bytes_of(created_hex))
  writes = plan(image, 9869)
  expect writes.map(write => write.at) == [23, 24, 25, 26, 27, 28, 29, 30, 31, 23]
  expect writes.map(write => write.byte) == bytes_of("ff0001268daa57c82301")
  expect apply(image, writes)[..] == bytes_of(washed_hex)
}

test "a cut at any byte leaves the old state, whatever the other record held" (
  a: Contents,
  b: Contents,
  day: u16,
) {
  image = image_of(a, b)
  before = tag.trusted(image) else {
    expect plan(image, day) fails :no_intact_record
    return
  }

  if before.record.washes == 65_535 {
    expect plan(image, day) fails :count_is_full
    return
  }

  writes = plan(image, day)
  spare = if before.slot == :a { 23 } else { 14 }
  expect writes.all(write => spare <= write.at < spare + 9)
  for cut in 0..10 { expect tag.trusted(apply(image, writes[..cut])) == before }

  after = tag.trusted(apply(image, writes)) else panic("the update lost both records")
  expect after.slot != before.slot
  expect after.record.washes == before.record.washes + 1 and after.record.day == day
}

test "a mixture whose checksum matches is never trusted" {
  // B is damaged, but would be intact and newer if it got the new count and kept its old date.
  var trap = record.encode(Record { sequence: 8, washes: 41, day: 1 })
  trap[2] = 0
  current = Record { sequence: 7, washes: 40, day: 500 }
  image = image_of(:intact(current), :noise(trap))

  writes = plan(image, 501)
  expect tag.trusted(apply(image, writes[1..3]))?.record.day == 1  // This skips the mark.
  expect tag.trusted(apply(image, writes[..3])) == Trusted { slot: :a, record: current }
}

test "a tag's whole life is counted, with an interrupted try before each wash" {
  var image = tag.create(example_item, 0, 0)
  for wash in 1..=65_535 {
    image = apply(image, plan(image, 0)[..wash % 10])
    image = apply(image, plan(image, u16(wash)))
    expect tag.trusted(image) == Trusted {
      slot: if wash % 2 == 0 { :a } else { :b },
      record: Record { sequence: u8(wash % 255), washes: u16(wash), day: u16(wash) },
    }
  }

  expect plan(image, 0) fails :count_is_full
}
