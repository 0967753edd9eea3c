// The printed forms of a tag and of an item's identity.
must not panic

import ./days
import ./tag { Image, Slot }

// Has a count and a date only if a record is intact.
pub fn format_tag(image: Image) -> Text {
  claim is_report_of(result, image)

  current = tag.trusted(image)
  var text = "item: {format_item(tag.item(image))}\n"
  if current is some(trusted) {
    text.add("washes: {trusted.record.washes}\ndate: {days.to_date(trusted.record.day)}\n")
  }

  for slot in Slot.all {
    state = match tag.reading(image, slot) {
      :intact(held) if current?.slot == slot => "trusted, sequence {held.sequence}"
      :intact(held) => "spare, sequence {held.sequence}"
      :unfinished => "blank or unfinished"
      :damaged => "damaged"
    }

    text.add("record {slot.label}: {state}\n")
  }

  text
}

pub fn format_item(item: u64) -> Text { item.hex(16).upper_ascii() }

// The text is the whole printed form of this image, so there's no room for another count or date.
pub spec fn is_report_of(text: [u8], image: Image) -> Bool {
  item = "item: {image.load_be64(2).hex(16).upper_ascii()}\n"
  records = "record A: {state_of(image, :a)}\nrecord B: {state_of(image, :b)}\n"
  match tag.trusted(image) {
    some(current) => text
      == item
        + "washes: {current.record.washes}\n"
        + "date: {days.to_date(current.record.day)}\n"
        + records
    none => text == item + records
  }
}

spec fn state_of(image: Image, slot: Slot) -> Str {
  match tag.reading(image, slot) {
    :intact(held) if tag.trusted(image)?.slot == slot => "trusted, sequence {held.sequence}"
    :intact(held) => "spare, sequence {held.sequence}"
    :unfinished => "blank or unfinished"
    :damaged => "damaged"
  }
}
