// What an offer is worth to someone who has to rent a car until their flight. Money is in whole
// dirhams.
import time { Date }

pub type Price = Int where 1 <= it <= 10_000_000, "Enter a price from AED 1 to 10,000,000."
pub type DailyRental = Int where 0 <= it <= 10_000, "Enter a daily rental from AED 0 to 10,000."

pub data Departure { flight: Date, last_safe_day: Date, daily_rental: DailyRental }
  where last_safe_day <= flight, "The last safe day can't be after the flight."

pub fn aed(amount: Int) -> Text { "AED {amount.with_commas()}" }
