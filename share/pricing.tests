import ./calendar { march }

fn leaving() -> Departure {
  Departure { flight: march(28), last_safe_day: march(25), daily_rental: 150 }
}

pub fn terms(price: Price, day: Int) -> Terms { Terms { price, handover: march(day) } }

test "an offer is worth its price, less the rental from the handover to the flight" {
  expect leaving().value_of(terms(92_000, 5)) == 88_550
  expect leaving().value_of(terms(92_000, 27)) == 91_850
  expect leaving().value_of(terms(92_000, each(28, 30))) == 92_000
  expect aed(leaving().value_of(terms(1_000, 1))) == "−AED 3,050"
}

test "rental days are counted across a new year and a leap day" {
  flight = Date.of(2028, 3, 1) else never
  departure = Departure { flight, last_safe_day: flight, daily_rental: 100 }
  expect departure.rental_days(Date.of(2027, 12, 31) else never) == 61
}

test "each later day takes one day's rental off the equally good price" {
  expect leaving().equal_price(terms(92_000, 5), march(5)) == 92_000
  expect leaving().equal_price(terms(92_000, 5), march(6)) == 91_850
  expect leaving().equal_price(terms(92_000, 5), march(25)) == 89_000
}

test "no price is equally good if the saved rental is worth the whole offer" {
  expect leaving().equal_price(terms(3_001, 5), march(25)) == 1
  expect leaving().equal_price(terms(3_000, 5), march(25)) is none
}
