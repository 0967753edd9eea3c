// What an update warns of, before its wash covers up the signs.
must not panic

import io
import ./days
import ./tag { Image, Slot }

pub type Warning = damaged(Slot) | unfinished(Slot) | earlier_date(day: u16, last_day: u16)

// Returns the warnings for a wash of this tag on this day, in the order that they're printed.
pub fn for_wash(image: Image, day: u16) -> List<Warning> {
  current = tag.trusted(image) else return []
  spare = current.slot.other()
  var warnings: List<Warning> = match tag.reading(image, spare) {
    :intact(_) => []
    :damaged => [:damaged(spare)]
    :unfinished => if tag.is_new(image) { [] } else { [:unfinished(spare)] }
  }

  if day < current.record.day { warnings.push(:earlier_date(day, current.record.day)) }
  warnings
}

// A line that can't be printed is dropped, since that mustn't cost the tag its wash.
pub fn print(warning: Warning) {
  message = match warning {
    :damaged(slot) => "record {slot.label} is damaged, so the count may be short"
    :unfinished(slot) => "record {slot.label} is blank or unfinished, so the count may be short"
    :earlier_date(day, last_day) =>
      "{days.to_date(day)} is before the tag's last date, {days.to_date(last_day)}"
  }

  io.print_error("linentag: warning: {message}")
}
