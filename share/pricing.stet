// What an offer is worth to someone who has to rent a car until their flight. Money is in whole
// dirhams.
import time { Date }
import ./calendar { day_text }

pub type Price = Int where 1 <= it <= 10_000_000, "Enter a price from AED 1 to 10,000,000."
pub type DailyRental = Int where 0 <= it <= 10_000, "Enter a daily rental from AED 0 to 10,000."

pub data Departure { flight: Date, last_safe_day: Date, daily_rental: DailyRental }
  where last_safe_day <= flight, "The last safe day can't be after the flight."

pub data Terms { price: Price, handover: Date }

// The day of the handover is rented, and the day of the flight isn't. An offer that's too late may
// be for after the flight, as may a deal from an earlier release, and then nothing is rented.
pub fn Departure.rental_days(self, handover: Date) -> Int {
  claim result == max(0, @flight.day_number() - handover.day_number())

  max(0, time.days_between(handover, @flight))
}

pub fn Departure.rental_cost(self, handover: Date) -> Int { @rental_days(handover) * @daily_rental }

// What the seller keeps. It's negative if the rental would cost more than the car fetches.
pub fn Departure.value_of(self, terms: Terms) -> Int {
  claim result == terms.price - @daily_rental * @rental_days(terms.handover)
  claim result <= terms.price

  terms.price - @rental_cost(terms.handover)
}

// The price at which a handover on that day is as good for the seller as `offer`. It's none if no
// price is, as when the saved rental is worth more than the whole offer.
pub fn Departure.equal_price(self, offer: Terms, handover: Date) -> Price? {
  claim every price: Price {
    (result == price) == (@value_of(Terms { price, handover }) == @value_of(offer))
  }

  Price.of(@value_of(offer) + @rental_cost(handover))
}

// A seller is never told to prefer an offer that pays less and takes the car sooner.
pub proof fn more_and_later_is_never_worse(departure: Departure, better: Terms, worse: Terms) {
  claim if better.price >= worse.price
      and better.handover.day_number() >= worse.handover.day_number() {
    departure.value_of(better) >= departure.value_of(worse)
  }
}

pub fn aed(amount: Int) -> Text {
  "{if amount < 0 { "−" } else { "" }}AED {amount.abs().with_commas()}"
}

pub fn Terms.text(self) -> Text { "{aed(@price)} on {day_text(@handover)}" }
