// Listing a car, and looking after the listing.
import calls { Edit }
import time { Date }
import server/backend { Now, Tx, User }
import ../share/calendar { dubai_date }
import ../share/cars { Advert }
import ./access
import ./account
import ./negotiations { Summary, summarize }
import ./state { Listing, State }

pub data ShownListing {
  id: Text,
  advert: Advert,
  seller_name: Text,
  is_mine: Bool,
  my_negotiation: Summary?,
  today: Date,
}

export query one(user: User, db: State, now: Now, id: Text) -> ShownListing {
  today = dubai_date(now)
  listing = access.listing(db, user.id, id, today)
  ShownListing {
    id,
    advert: listing.advert,
    seller_name: account.name_of(db, listing.seller_id),
    is_mine: access.is_seller(user.id, listing),
    my_negotiation: access.own_seat(db, user, id).map(seat => summarize(db, seat, today)),
    today,
  }
}

export query advert_to_edit(user: User, db: State, id: Text) -> Advert {
  access.own_listing(db, user.id, id).advert
}

// Returns the new listing's id.
export mutation add(edit db: State, edit tx: Tx, advert: Advert) -> Text {
  check_dates(advert, dubai_date(tx.now))
  id = tx.new_id()
  db.listings.insert(id, Listing { seller_id: tx.user_id, advert })
  id
}

export mutation update(edit db: State, edit tx: Tx, id: Text, change: Edit<Advert>) -> Advert {
  listing = access.own_listing(db, tx.user_id, id)
  check_not_promised(listing)
  advert = change.over(listing.advert)
  check_dates(advert, dubai_date(tx.now))
  edition = if advert.car == listing.advert.car { listing.edition } else { listing.edition + 1 }
  db.listings.put(id, Listing { ..listing, advert, edition })
  advert
}

fn check_not_promised(listing: Listing) {
  if listing.status is :promised(_) {
    fail calls.invalid("The car is promised to a buyer, so its listing can't change.")
  }
}

// Dates are shown without their year, so a mistyped one would otherwise go unnoticed.
const most_days_to_flight = 364

fn check_dates(advert: Advert, today: Date) {
  if advert.departure.last_safe_day < today {
    fail calls.invalid("That day has already passed.", field: "departure.last_safe_day")
  }

  if time.days_between(today, advert.departure.flight) > most_days_to_flight {
    fail calls.invalid("The flight has to be less than a year away.", field: "departure.flight")
  }

  if advert.car.year > today.year + 1 {
    fail calls.invalid("That model year hasn't come yet.", field: "car.year")
  }
}
