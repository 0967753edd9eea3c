// What an update warns of, before its wash covers up the signs. A load also warns of a bad record
// on a tag that it finds already washed.
must not panic

import io
import ./days
import ./message
import ./tag { Image, Slot }
import ./update

pub type Warning = damaged(Slot) | unfinished(Slot) | earlier_date(day: u16, last_day: u16)

// The command that a tag is being washed by. A load's warnings name their file.
pub type Occasion = update | load(file_name: Str, is_quiet: Bool)

// Returns the warnings for a wash of this tag on this day, in the order that they're printed. A
// quiet load is still warned of a bad record, since it wipes out the only sign of a short count.
pub fn for_wash(image: Image, day: u16, occasion: Occasion = :update) -> List<Warning> {
  claim if tag.trusted(image) is some(trusted) {
    result
      == due_for_record(image, if trusted.slot == :a { :b } else { :a })
        + due_for_date(day, trusted.record.day, occasion)
  }

  current = tag.trusted(image) else return []
  var warnings: List<Warning> = if for_spare(image) is some(due) { [due] } else { [] }
  is_quiet = occasion is :load(_, true)
  if not is_quiet and day < current.record.day {
    warnings.push(:earlier_date(day, current.record.day))
  }

  warnings
}

// Returns the warning for the record that isn't trusted, if it's a sign of a short count.
pub fn for_spare(image: Image) -> Warning? {
  claim if tag.trusted(image) is some(trusted) {
    result == due_for_record(image, if trusted.slot == :a { :b } else { :a }).first()
  }

  spare = (try tag.trusted(image)).slot.other()
  match tag.reading(image, spare) {
    :intact(_) => none
    :damaged => :damaged(spare)
    :unfinished => if tag.is_new(image) { none } else { :unfinished(spare) }
  }
}

// Gives just the warnings that are due for a wash, in order.
pub fn print_for_wash(image: Image, day: u16, occasion: Occasion) {
  claim never uses Stderr except [print]
  claim print.calls.size == for_wash(image, day, occasion).size
  claim before print(given, its_occasion) {
    for_wash(image, day, occasion).get(print.calls.size) == given and its_occasion == occasion
  }

  warnings = for_wash(image, day, occasion)
  for done, due in warnings {
    invariant print.calls.size == done
    invariant if done > 0 { print(warnings[0]) returned _ }

    print(due, occasion)
  }
}

// Gives the warning that a wash would for the record that isn't trusted, and none for the date.
pub fn print_for_spare(image: Image, occasion: Occasion) {
  claim print.calls.size == Int(for_spare(image) is not none)
  claim before print(given, its_occasion) { for_spare(image) == given and its_occasion == occasion }

  if for_spare(image) is some(due) { print(due, occasion) }
}

// A line that can't be printed is dropped, since that mustn't cost the tag its wash.
fn print(warning: Warning, occasion: Occasion) {
  claim io.print_error.calls.size == 1
  claim before io.print_error(line) { is_line_for(line, warning, occasion) }

  text = match warning {
    :damaged(slot) => "record {slot.label} is damaged, so the count may be short"
    :unfinished(slot) => "record {slot.label} is blank or unfinished, so the count may be short"
    :earlier_date(day, last_day) =>
      "{days.to_date(day)} is before the tag's last date, {days.to_date(last_day)}"
  }

  match occasion {
    :load(file, _) => message.print("warning: {file}: {text}")
    :update => message.print("warning: {text}")
  }
}

// Each record is intact or is a new tag's blank one, or else there's been a warning of it.
pub spec fn is_sound_or_warned_of(image: Image) -> Bool {
  tag.is_new(image) or is_intact_or_warned_of(image, :a) and is_intact_or_warned_of(image, :b)
}

spec fn is_intact_or_warned_of(image: Image, slot: Slot) -> Bool {
  tag.reading(image, slot) is :intact(_)
    or print(:damaged(slot)) returned _
    or print(:unfinished(slot)) returned _
}

spec fn due_for_record(image: Image, spare: Slot) -> [Warning] {
  if tag.reading(image, spare) == :damaged {
    [:damaged(spare)]
  } else if tag.reading(image, spare) == :unfinished and not tag.is_new(image) {
    [:unfinished(spare)]
  } else {
    []
  }
}

spec fn due_for_date(day: u16, last_day: u16, occasion: Occasion) -> [Warning] {
  if occasion is :load(_, true) or days.to_date(day) >= days.to_date(last_day) {
    []
  } else {
    [:earlier_date(day, last_day)]
  }
}

spec fn is_line_for(line: Str, warning: Warning, occasion: Occasion) -> Bool {
  start = match occasion {
    :update => "linentag: warning: "
    :load(file, _) => "linentag: warning: {file}: "
  }

  match warning {
    :damaged(:a) => line == start + "record A is damaged, so the count may be short"
    :damaged(:b) => line == start + "record B is damaged, so the count may be short"
    :unfinished(:a) => line == start + "record A is blank or unfinished, so the count may be short"
    :unfinished(:b) => line == start + "record B is blank or unfinished, so the count may be short"
    :earlier_date(day, last_day) =>
      line == start + "{days.to_date(day)} is before the tag's last date, {days.to_date(last_day)}"
  }
}

// These two cover a healthy tag's whole life: its first wash, and each one after that.
pub proof fn first_wash_is_quiet(identity: u64, washes: u16, day: u16, next_day: u16) {
  claim if day <= next_day { for_wash(tag.create(identity, washes, day), next_day) == [] }
}

pub proof fn later_wash_is_quiet(image: Image, day: u16, next_day: u16) {
  claim if day <= next_day and update.plan(image, day) returns writes {
    for_wash(update.apply(image, writes), next_day) == []
  }
}
