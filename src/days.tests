test "the ends of the range" {
  expect from_date(Date { year: 1999, month: 12, day: 31 }) is none
  expect from_date(Date { year: 2000, month: 1, day: 1 }) == 0
  expect from_date(Date { year: 2179, month: 6, day: 6 }) == 65_535
  expect from_date(Date { year: 2179, month: 6, day: 7 }) is none
}

test "every day number is the day after the one before, and converts back" {
  var date = Date { year: 2000, month: 1, day: 1 }
  for day in 0..=65_535 {
    expect to_date(u16(day)) == date and from_date(date) == u16(day)
    date = Date.of(date.year, date.month, date.day + 1)
      else Date.of(date.year, date.month + 1, 1)
      else Date { year: date.year + 1, month: 1, day: 1 }
  }
}
