// Scenes begin on Monday 1 March 2027.
pub fn march(day: Int) -> Date { Date.of(2027, 3, day) else panic("March has 31 days") }

test "Dubai's day begins at 20:00 UTC" {
  midnight = march(1).start_of_day() + 20h
  expect dubai_date(midnight - 1ms) == march(1)
  expect dubai_date(midnight) == march(2)
}

test "a day is written with its weekday" {
  expect day_text(march(1)) == "Mon 1 Mar"
  expect day_text(march(28)) == "Sun 28 Mar"
}
