// The printed form of a tag.
import ./days
import ./tag { Image, Slot }

// Has a count and a date only if a record is intact.
pub fn describe(image: Image) -> Text {
  current = tag.trusted(image)
  var text = "item: {tag.item(image).hex(16).upper_ascii()}\n"
  if current is some(trusted) {
    text.add("washes: {trusted.record.washes}\ndate: {days.to_date(trusted.record.day)}\n")
  }

  for slot in Slot.all {
    state = match tag.reading(image, slot) {
      :intact(held) if current?.slot == slot => "trusted, sequence {held.sequence}"
      :intact(held) => "spare, sequence {held.sequence}"
      :unfinished => "blank or unfinished"
      :damaged => "damaged"
    }

    text.add("record {slot.label}: {state}\n")
  }

  text
}
