// Every date in the app is a day in Dubai, wherever the server or the reader happens to be.
import time { Date }

// Dubai is four hours ahead of UTC all year.
pub fn dubai_date(now: Moment) -> Date { time.date(now + 4h) }

const weekdays: [Str; 7] = ["Mon", "Tue", "Wed", "Thu", "Fri", "Sat", "Sun"]

// Writes a date as in "Mon 15 Mar". The server's refusals and the page both use this, so they
// agree.
pub fn day_text(day: Date) -> Text {
  "{weekdays[day.weekday() - 1]} {day.day} {time.month_names[day.month - 1].first_bytes(3)}"
}
