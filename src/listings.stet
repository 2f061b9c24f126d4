// Listing a car, and looking after the listing.
import calls { Edit }
import time { Date }
import server/backend { Now, Staff, Tx, User }
import ../share/calendar { day_text, dubai_date }
import ../share/cars { Advert, Showing }
import ./access
import ./account
import ./alerts
import ./bargaining
import ./lapses
import ./negotiations { Summary, summarize }
import ./photos { Photo }
import ./state { Listing, State, Status }

// Unlike a saved Listing, this doesn't say who the buyer is, or why there are no backups.
pub type Availability =
  | on_board
  | paused
  | overdue
  | seller_disabled
  | promised
  | taking_backups
  | taken_down

pub fn availability_of(db: State, listing: Listing, today: Date) -> Availability {
  match listing.status {
    :for_sale if db.standing(listing.seller_id).is_disabled => :seller_disabled
    :for_sale => if access.is_on_board(db, listing, today) { :on_board } else { :overdue }
    :paused => :paused
    :promised(_) => if access.takes_backups(db, listing, today) {
      :taking_backups
    } else {
      :promised
    }
    :taken_down => :taken_down
  }
}

pub data ShownListing {
  id: Text,
  advert: Advert,
  photos: List<Photo>,
  showing: Showing,
  seller_name: Text,
  availability: Availability,
  is_mine: Bool,
  may_edit: Bool,
  may_take_down: Bool,
  my_negotiation: Summary?,
  today: Date,
}

export query one(user: User, db: State, now: Now, id: Text) -> ShownListing {
  today = dubai_date(now)
  listing = access.listing(db, user.id, id, today)
  is_mine = access.is_seller(user.id, listing)
  takes_backups = access.takes_backups(db, listing, today)
  ShownListing {
    id,
    advert: listing.advert,
    photos: photos.of_car(db, id),
    showing: listing.showing(is_backup: takes_backups),
    seller_name: account.name_of(db, listing.seller_id),
    availability: availability_of(db, listing, today),
    is_mine,
    may_edit: is_mine and why_locked(listing.status) is none,
    may_take_down: access.is_staff(user) and (takes_backups or why_locked(listing.status) is none),
    my_negotiation: access.own_seat(db, user, id).map(seat => summarize(db, seat, today)),
    today,
  }
}

export query advert_to_edit(user: User, db: State, id: Text) -> Advert {
  listing = access.own_listing(db, user.id, id)
  check_unlocked(listing)
  listing.advert
}

// Anyone can join, so this keeps one member from flooding the board.
const most_listings = 25

// Returns the new listing's id.
export mutation add(edit db: State, edit tx: Tx, advert: Advert) -> Text {
  check_dates(advert, dubai_date(tx.now))
  if db.listings.count_by(it => it.seller, tx.user_id) >= most_listings {
    fail calls.invalid("One account can list up to {most_listings} cars.")
  }

  id = tx.new_id()
  db.listings.insert(id, Listing { seller_id: tx.user_id, advert })
  id
}

// Only the departure can change while the car is promised. `warned_of` is how many offers the
// seller was told would lapse.
export mutation update(
  edit db: State,
  edit tx: Tx,
  id: Text,
  change: Edit<Advert>,
  warned_of: Int = 0,
) -> Advert {
  // This touches no negotiation, and queues no mail.
  claim identical(db.negotiations, old db.negotiations) and identical(tx, old tx)

  // The store's rules would all hold if a new departure were refused, or lapsed every backup.
  claim if (old db).listings.row(id) is some(was)
      and change.over(was.advert) returns sent
      and may_move_departure(old db, old tx.user_id, id, sent, dubai_date(old tx.now)) {
    succeeds
      and db.listings.row(id) is some(saved)
      and saved == Listing { ..was, advert: sent, edition: saved.edition }
      and (saved.edition == was.edition) == access.takes_backups(old db, was, dubai_date(tx.now))
  }

  listing = access.own_listing(db, tx.user_id, id)
  check_departure_unlocked(db, tx, id, listing)
  advert = change.over(listing.advert)
  if advert != Advert { ..listing.advert, departure: advert.departure } { check_unlocked(listing) }
  today = dubai_date(tx.now)
  check_dates(advert, today)
  check_deal_in_time(db, tx, id, listing, advert.departure.last_safe_day)

  var updated = Listing { ..listing, advert }
  if not advert.is_same_car(listing.advert) {
    lapses.check_warned(db, tx, id, warned_of)
    updated = updated.revised()
  } else if not access.is_on_board(db, listing, today) {
    // Nothing is saved when a last safe day ends, so its offers lapse here, before the car is back.
    updated.edition += 1
  }

  db.listings.put(id, updated)
  advert
}

// Whether the user sells this car, its deal isn't final, and `sent` has valid dates that leave time
// for that deal, and differs in nothing but its departure.
spec fn may_move_departure(db: State, user_id: Str, id: Str, sent: Advert, today: Date) -> Bool {
  listing = db.listings.row(id) else return false
  :promised(buyer_id) = listing.status else return false
  deal = db.negotiation(id, buyer_id)?.latest else return false
  user_id == listing.seller_id
    and deal.kind is :accept | :confirm
    and deal.terms.handover <= sent.departure.last_safe_day
    and sent == Advert { ..listing.advert, departure: sent.departure }
    and today <= sent.departure.last_safe_day
    and sent.departure.flight.day_number() - today.day_number() < 365
    and sent.car.year <= today.year + 1
}

export mutation set_paused(edit db: State, edit tx: Tx, id: Text, is_paused: Bool) {
  listing = access.own_listing(db, tx.user_id, id)
  check_unlocked(listing)
  status: Status = if is_paused { :paused } else { :for_sale }
  if status != listing.status { db.listings.put(id, listing.with_status(status)) }
}

export mutation take_down(_staff: Staff, edit db: State, edit tx: Tx, id: Text) {
  listing = db.listings.get(id) else fail calls.not_found()
  if access.takes_backups(db, listing, dubai_date(tx.now)) {
    alerts.of_backups(db, edit tx, id, :lapsed)
    db.listings.put(id, listing.with_backups(:barred))
  } else {
    check_unlocked(listing)
    db.listings.put(id, listing.with_status(:taken_down))
  }
}

fn why_locked(status: Status) -> Str? {
  match status {
    :for_sale | :paused => none
    :promised(_) => "The car is promised to a buyer, so its listing can't change."
    :taken_down => bargaining.taken_down
  }
}

pub fn check_unlocked(listing: Listing) {
  if why_locked(listing.status) is some(reason) { fail calls.forbidden(reason) }
}

fn check_departure_unlocked(db: State, tx: Tx, id: Str, listing: Listing) {
  if listing.status is :promised(buyer_id) {
    deal = access.seat_to_write(db, tx, id, buyer_id).negotiation.latest
    if deal.kind is :complete { fail calls.forbidden(bargaining.handed_over) }
  } else {
    check_unlocked(listing)
  }
}

fn check_deal_in_time(db: State, tx: Tx, id: Str, listing: Listing, last_safe_day: Date) {
  :promised(buyer_id) = listing.status else return
  handover = access.seat_to_write(db, tx, id, buyer_id).negotiation.latest.terms.handover
  if last_safe_day < handover {
    fail calls.invalid(
      "Your deal is for {day_text(handover)}. To choose an earlier day, you have to call it off first.",
      field: "departure.last_safe_day",
    )
  }
}

// Dates are shown without their year, so a mistyped one would otherwise go unnoticed.
const most_days_to_flight = 364

fn check_dates(advert: Advert, today: Date) {
  if advert.departure.last_safe_day < today {
    fail calls.invalid("That day has already passed.", field: "departure.last_safe_day")
  }

  if time.days_between(today, advert.departure.flight) > most_days_to_flight {
    fail calls.invalid("The flight has to be less than a year away.", field: "departure.flight")
  }

  if advert.car.year > today.year + 1 {
    fail calls.invalid("That model year hasn't come yet.", field: "car.year")
  }
}
