import ./record { Record }
import ./samples { Contents, example_item, image_of }
import ./update

const blank = Contents.noise([0xff; 9])

test "a spare record that isn't intact gets a warning, with its letter" (
  held: Record,
  lost: Record,
) {
  expect for_wash(image_of(:intact(held), :spoiled(lost)), held.day) == [:damaged(:b)]
  expect for_wash(image_of(:spoiled(lost), :intact(held)), held.day) == [:damaged(:a)]
  expect for_wash(image_of(blank, :intact(held)), held.day) == [:unfinished(:a)]
}

test "a blank record only goes without a warning if it's B, beside sequence 0" {
  sequence = each(0..255)
  held = Contents.intact(Record { sequence: u8(sequence), washes: 40, day: 0 })
  expect for_wash(image_of(held, blank), 0) == if sequence == 0 { [] } else { [:unfinished(:b)] }
  expect for_wash(image_of(blank, held), 0) == [:unfinished(:a)]
}

test "a new tag gets a warning if any byte of record B has been written" {
  at = each(23..32)
  var image = tag.create(example_item, 40, 0)
  image[at] = 0xfe
  expect for_wash(image, 0) == [if at == 23 { :damaged(:b) } else { :unfinished(:b) }]
}

test "a date gets a warning if it's before the trusted record's, whatever the spare's is" {
  day = u16(each(0, 9866, 9867, 9868, 65_535))
  newer = Contents.intact(Record { sequence: 0, washes: 41, day: 9867 })
  older = Contents.intact(Record { sequence: 254, washes: 40, day: u16(each(0, 9867, 65_535)) })
  expected: List<Warning> = if day <= 9866 { [:earlier_date(day, 9867)] } else { [] }
  expect for_wash(image_of(newer, older), day) == expected
  expect for_wash(image_of(older, newer), day) == expected
  expect for_wash(image_of(newer, blank), day) == expected
}

test "a healthy tag gets no warning in its whole life" {
  var image = tag.create(example_item, 0, 0)
  for wash in 1..=65_535 {
    day = u16(wash / 2)
    expect for_wash(image, day) == []
    image = update.apply(image, update.plan(image, day))
  }
}
