// What an update warns of, before its wash covers up the signs.
must not panic

import io
import ./tag { Image, Slot }

pub type Warning = damaged(Slot) | unfinished(Slot)

// Returns the warnings for a wash of this tag, in the order that they're printed.
pub fn for_wash(image: Image) -> List<Warning> {
  current = tag.trusted(image) else return []
  spare = current.slot.other()
  match tag.reading(image, spare) {
    :intact(_) => []
    :damaged => [:damaged(spare)]
    :unfinished => if tag.is_new(image) { [] } else { [:unfinished(spare)] }
  }
}

// A line that can't be printed is dropped, since that mustn't cost the tag its wash.
pub fn print(warning: Warning) {
  message = match warning {
    :damaged(slot) => "record {slot.label} is damaged, so the count may be short"
    :unfinished(slot) => "record {slot.label} is blank or unfinished, so the count may be short"
  }

  io.print_error("linentag: warning: {message}")
}
