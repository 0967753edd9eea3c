import ./record { Record }
import ./samples { Contents, example_item, image_of }
import ./update

const blank = Contents.noise([0xff; 9])

test "a spare record that isn't intact gets a warning, with its letter" (
  held: Record,
  lost: Record,
) {
  expect for_wash(image_of(:intact(held), :spoiled(lost))) == [:damaged(:b)]
  expect for_wash(image_of(:spoiled(lost), :intact(held))) == [:damaged(:a)]
  expect for_wash(image_of(blank, :intact(held))) == [:unfinished(:a)]
}

test "a blank record only goes without a warning if it's B, beside sequence 0" {
  sequence = each(0..255)
  held = Contents.intact(Record { sequence: u8(sequence), washes: 40, day: 0 })
  expect for_wash(image_of(held, blank)) == if sequence == 0 { [] } else { [:unfinished(:b)] }
  expect for_wash(image_of(blank, held)) == [:unfinished(:a)]
}

test "a new tag gets a warning if any byte of record B has been written" {
  at = each(23..32)
  var image = tag.create(example_item, 40, 0)
  image[at] = 0xfe
  expect for_wash(image) == [if at == 23 { :damaged(:b) } else { :unfinished(:b) }]
}

test "a healthy tag gets no warning in its whole life" {
  var image = tag.create(example_item, 0, 0)
  for wash in 1..=65_535 {
    day = u16(wash / 2)
    expect for_wash(image) == []
    image = update.apply(image, update.plan(image, day))
  }
}
