// What an update warns of, before its wash covers up the signs. A load also warns of a bad record
// on a tag that it finds already washed.
must not panic

import io
import ./days
import ./message
import ./tag { Image, Slot }
import ./update

pub type Warning = damaged(Slot) | unfinished(Slot) | earlier_date(day: u16, last_day: u16)

// Returns the warnings for a wash of this tag on this day, in the order that they're printed. A
// quiet wash is still warned of a bad record, since it wipes out the only sign of a short count.
pub fn for_wash(image: Image, day: u16, is_quiet: Bool = false) -> List<Warning> {
  claim if tag.trusted(image) is some(trusted) {
    result
      == due_for_record(image, if trusted.slot == :a { :b } else { :a })
        + due_for_date(day, trusted.record.day, is_quiet)
  }

  current = tag.trusted(image) else return []
  var warnings: List<Warning> = if for_spare(image) is some(due) { [due] } else { [] }
  if not is_quiet and day < current.record.day {
    warnings.push(:earlier_date(day, current.record.day))
  }

  warnings
}

// Returns the warning for the record that isn't trusted, if it's a sign of a short count.
pub fn for_spare(image: Image) -> Warning? {
  claim if tag.trusted(image) is some(trusted) {
    result == due_for_record(image, if trusted.slot == :a { :b } else { :a }).first()
  }

  spare = (try tag.trusted(image)).slot.other()
  match tag.reading(image, spare) {
    :intact(_) => none
    :damaged => :damaged(spare)
    :unfinished => if tag.is_new(image) { none } else { :unfinished(spare) }
  }
}

// A line that can't be printed is dropped, since that mustn't cost the tag its wash. A load gives
// the file's name.
pub fn print(warning: Warning, name: Str?) {
  claim io.print_error.calls.size == 1
  claim before io.print_error(line) { is_line_for(line, warning, name) }

  text = match warning {
    :damaged(slot) => "record {slot.label} is damaged, so the count may be short"
    :unfinished(slot) => "record {slot.label} is blank or unfinished, so the count may be short"
    :earlier_date(day, last_day) =>
      "{days.to_date(day)} is before the tag's last date, {days.to_date(last_day)}"
  }

  match name {
    some(file) => message.print("warning: {file}: {text}")
    none => message.print("warning: {text}")
  }
}

spec fn due_for_record(image: Image, spare: Slot) -> [Warning] {
  if tag.reading(image, spare) == :damaged {
    [:damaged(spare)]
  } else if tag.reading(image, spare) == :unfinished and not tag.is_new(image) {
    [:unfinished(spare)]
  } else {
    []
  }
}

spec fn due_for_date(day: u16, last_day: u16, is_quiet: Bool) -> [Warning] {
  if is_quiet or days.to_date(day) >= days.to_date(last_day) {
    []
  } else {
    [:earlier_date(day, last_day)]
  }
}

spec fn is_line_for(line: Str, warning: Warning, name: Str?) -> Bool {
  start = if name is some(file) { "linentag: warning: {file}: " } else { "linentag: warning: " }
  match warning {
    :damaged(:a) => line == start + "record A is damaged, so the count may be short"
    :damaged(:b) => line == start + "record B is damaged, so the count may be short"
    :unfinished(:a) => line == start + "record A is blank or unfinished, so the count may be short"
    :unfinished(:b) => line == start + "record B is blank or unfinished, so the count may be short"
    :earlier_date(day, last_day) =>
      line == start + "{days.to_date(day)} is before the tag's last date, {days.to_date(last_day)}"
  }
}

// These two cover a healthy tag's whole life: its first wash, and each one after that.
pub proof fn first_wash_is_quiet(identity: u64, washes: u16, day: u16, next_day: u16) {
  claim if day <= next_day { for_wash(tag.create(identity, washes, day), next_day) == [] }
}

pub proof fn later_wash_is_quiet(image: Image, day: u16, next_day: u16) {
  claim if day <= next_day and update.plan(image, day) returns writes {
    for_wash(update.apply(image, writes), next_day) == []
  }
}
