// Listing a car, and looking after the listing.
import calls
import time { Date }
import server/backend { Tx }
import ../share/calendar { dubai_date }
import ../share/cars { Advert }
import ./state { Listing, State }

// Returns the new listing's id.
export mutation add(edit db: State, edit tx: Tx, advert: Advert) -> Text {
  check_dates(advert, dubai_date(tx.now))
  id = tx.new_id()
  db.listings.insert(id, Listing { seller_id: tx.user_id, advert })
  id
}

// Dates are shown without their year, so a mistyped one would otherwise go unnoticed.
const most_days_to_flight = 364

fn check_dates(advert: Advert, today: Date) {
  if advert.departure.last_safe_day < today {
    fail calls.invalid("That day has already passed.", field: "departure.last_safe_day")
  }

  if time.days_between(today, advert.departure.flight) > most_days_to_flight {
    fail calls.invalid("The flight has to be less than a year away.", field: "departure.flight")
  }

  if advert.car.year > today.year + 1 {
    fail calls.invalid("That model year hasn't come yet.", field: "car.year")
  }
}
