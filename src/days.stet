// Converts between dates and the day numbers that a record holds.
must not panic

import time { Date }

const first_day = Date { year: 2000, month: 1, day: 1 }.day_number()

// Returns none for a date that a record can't hold.
pub fn from_date(date: Date) -> u16? {
  claim (result is not none)
    == (Date { year: 2000, month: 1, day: 1 } <= date <= Date { year: 2179, month: 6, day: 6 })
  claim if result is some(day) { to_date(day) == date }

  u16.of(date.day_number() - first_day)
}

pub fn to_date(day: u16) -> Date {
  claim Date { year: 2000, month: 1, day: 1 }.plus_days(day) == result

  Date.from_day_number(first_day + day)
}
