import ./samples { Contents, bytes_of, created_hex, example_item, image_of, washed_hex }

test "FORMAT.md's example" {
  expect create(example_item, 0, 9867)[..] == bytes_of(created_hex)

  washed = parse(bytes_of(washed_hex))
  expect item(washed) == example_item
  expect trusted(washed)
    == Trusted { slot: :b, record: Record { sequence: 1, washes: 1, day: 9869 } }
}

test "a new tag reads back" (identity: u64, washes: u16, day: u16) {
  image = parse(create(identity, washes, day))
  expect item(image) == identity
  expect trusted(image) == Trusted { slot: :a, record: Record { sequence: 0, washes, day } }
  expect reading(image, :b) == :unfinished
}

test "the later record is trusted in either slot, whatever the counts and dates say" {
  for sequence in 0..255 {
    earlier = Record { sequence: u8(sequence), washes: 9, day: 9 }
    later = Record {
      sequence: if sequence == 254 { 0 } else { u8(sequence + 1) },
      washes: 1,
      day: 1,
    }

    expect trusted(image_of(:intact(earlier), :intact(later)))
      == Trusted { slot: :b, record: later }
    expect trusted(image_of(:intact(later), :intact(earlier)))
      == Trusted { slot: :a, record: later }
  }
}

test "equal sequence numbers go to A" (a: Record, b: Record) {
  tied = Record { ..b, sequence: a.sequence }
  expect trusted(image_of(:intact(a), :intact(tied))) == Trusted { slot: :a, record: a }
}

test "the only intact record is trusted" (good: Record, bad: Record) {
  expect trusted(image_of(:intact(good), :spoiled(bad))) == Trusted { slot: :a, record: good }
  expect trusted(image_of(:spoiled(bad), :intact(good))) == Trusted { slot: :b, record: good }
}

test "nothing is trusted if neither record is intact" (a: Record, b: Record) {
  expect trusted(image_of(:spoiled(a), :spoiled(b))) is none
  expect trusted(image_of(:noise([0; 9]), :noise([0xff; 9]))) is none
}

test "a wrong size is refused" {
  longer = bytes_of(washed_hex + "00")
  for size in 0..32 { expect parse(longer[..size]) fails :wrong_size }
  expect parse(longer) fails :wrong_size
}

test "a flipped bit in the signature or the identity is refused" {
  at = each(0..14)
  var bytes = bytes_of(washed_hex)
  bytes[at] ^= u8(1) << each(0..8)
  if at < 2 {
    expect parse(bytes) fails :wrong_signature
  } else {
    expect parse(bytes) fails :damaged_identity
  }
}

test "a trusted record's date is a wash's, unless it's A with sequence 0 and B isn't intact" {
  sequence = u8(each(0, 1, 254))
  held = Contents.intact(Record { sequence, washes: 40, day: 9867 })
  older = Record { sequence: u8((Int(sequence) + 254) % 255), washes: 39, day: 9866 }
  other = each(Contents.intact(older), Contents.spoiled(older), Contents.noise([0xff; 9]))
  expect is_washed_on(image_of(held, other), 9867) == (sequence != 0 or other is :intact(_))
  expect is_washed_on(image_of(other, held), 9867)
  for day in [u16(9865), 9868] {
    expect not is_washed_on(image_of(held, other), day)
    expect not is_washed_on(image_of(other, held), day)
  }
}

test "a spare record's date is a wash's if it's intact, unless it's A with sequence 0" {
  sequence = u8(each(0, 1, 254))
  spare = Record { sequence, washes: 39, day: 9866 }
  newer = Contents.intact(Record {
    sequence: record.next_sequence(sequence),
    washes: 40,
    day: u16(each(9865, 9867)),
  })

  expect is_washed_on(image_of(:intact(spare), newer), 9866) == (sequence != 0)
  expect is_washed_on(image_of(newer, :intact(spare)), 9866)
  expect not is_washed_on(image_of(:spoiled(spare), newer), 9866)
  expect not is_washed_on(image_of(newer, :spoiled(spare)), 9866)
}
