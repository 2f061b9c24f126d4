// Phrases that several screens use.
import time { Date }
import ../../share/pricing { aed }

pub fn days_text(days: Int) -> Text { days.with_noun("day", "days") }

pub fn from_today(day: Date, today: Date) -> Text {
  match time.days_between(today, day) {
    -1 => "yesterday"
    0 => "today"
    1 => "tomorrow"
    days if days < 0 => "{-days} days ago"
    days => "in {days} days"
  }
}

pub fn compare(amount: Int, other: Int) -> Text {
  if amount == other { return "the same as" }
  "{aed((amount - other).abs())} {if amount > other { "more" } else { "less" }} than"
}
