// Who may see and do what. Queries and mutations get their rows from these functions, and don't
// test the user themselves.
part access_lemmas

import calls
import time { Date }
import server/backend { Tx, User }
import server/private_rows { Private, Reader }
import ../share/cars { Advert }
import ../share/moves { Message, Side }
import ./privacy { is_stranger, look_alike }
import ./roles { Role }
import ./state { Listing, Negotiation, Parties, Sends, State }

pub fn is_staff(user: User) -> Bool { user.role >= Role.staff.rank() }

// ## Listings

// Every car that was ever listed, oldest first. Their adverts are too large to copy all at once.
pub fn listing_ids(db: State) -> List<Text> { db.listings.all().keys() }

pub fn is_on_board(db: State, found: Listing, today: Date) -> Bool {
  found.is_on_board(db.standing(found.seller_id), today)
}

pub fn takes_backups(db: State, found: Listing, today: Date) -> Bool {
  found.takes_backups(db.standing(found.seller_id), today)
}

// Every member may see this.
pub data Posting { advert: Advert, is_promised: Bool }

pub fn posting(db: State, id: Str, today: Date) -> Posting? {
  found = try db.listings.get(id)
  if not is_on_board(db, found, today) { return none }
  Posting { advert: found.advert, is_promised: found.status is :promised(_) }
}

const not_on_board = "That car isn't on the board."

pub fn listing(db: State, user_id: Str, id: Str, today: Date) -> Listing {
  found = db.listings.get(id) else fail calls.not_found(not_on_board)
  has_offered = db.negotiations.has((id, user_id))
  if is_on_board(db, found, today) or is_seller(user_id, found) or has_offered { return found }
  fail calls.not_found(not_on_board)
}

pub fn is_seller(user_id: Str, found: Listing) -> Bool { found.seller_id == user_id }

pub fn own_listing(db: State, user_id: Str, id: Str) -> Listing {
  if db.listings.get(id) is some(found) and is_seller(user_id, found) { return found }
  fail calls.not_found("That isn't one of your cars.")
}

pub fn own_listings(db: State, user: User) -> List<(Text, Listing)> {
  db.listings.all_with_key(it => it.seller, user.id).to_list()
}

// A car on which the user may make a first offer.
pub fn listing_to_buy(db: State, tx: Tx, id: Str, today: Date) -> Listing {
  found = listing(db, tx.user_id, id, today)
  if is_seller(tx.user_id, found) {
    fail calls.forbidden("You can't make an offer on your own car.")
  }

  if db.negotiations.has((id, tx.user_id)) {
    fail calls.invalid("You've already made an offer on this car.")
  }

  found
}

// ## Negotiations

// Someone's place in a negotiation. Only this module can make one.
pub check Seat {
  pub readonly car_id: Text,
  pub readonly buyer_id: Text,
  pub readonly side: Side,
  pub readonly listing: Listing,
  pub readonly negotiation: Negotiation,
  pub readonly parties: Parties,
  reader: Reader,
}

pub spec fn Seat.is_saved_in(self, db: State) -> Bool {
  identical(db.listings.row(@car_id), some(@listing))
    and identical(db.negotiation(@car_id, @buyer_id), some(@negotiation))
    and @parties == db.parties(@listing, @buyer_id)
}

pub spec fn Seat.belongs_to(self, user_id: Str) -> Bool {
  @buyer_id != @listing.seller_id
    and user_id == if @side is :buyer { @buyer_id } else { @listing.seller_id }
}

pub fn Seat.other_id(self) -> Text {
  if @side is :buyer { @listing.seller_id } else { @buyer_id }
}

// Whether the car is promised to this negotiation's buyer.
pub fn Seat.holds_deal(self) -> Bool { @listing.status == :promised(@buyer_id) }

pub fn Seat.takes_backups(self, today: Date) -> Bool {
  @listing.takes_backups(@parties.seller, today)
}

pub fn Seat.is_other_disabled(self) -> Bool {
  if @side is :buyer { @parties.seller.is_disabled } else { @parties.buyer.is_disabled }
}

// Someone else's negotiation gets the same answer as one that doesn't exist.
const no_negotiation = "You aren't part of any such negotiation."

pub fn seat(db: State, user: User, car_id: Str, buyer_id: Str) -> Seat {
  find_seat(db, user.id, car_id, buyer_id) else fail calls.not_found(no_negotiation)
}

pub fn seat_to_write(db: State, tx: Tx, car_id: Str, buyer_id: Str) -> Seat {
  found = find_seat(db, tx.user_id, car_id, buyer_id) else fail calls.not_found(no_negotiation)
  if not found.is_consistent() {
    panic("the store's rules don't let such a negotiation be saved")
  }

  found
}

// The proofs of the store's rules start from any rows at all, so they need this to be tested.
fn Seat.is_consistent(self) -> Bool {
  has_deal = @negotiation.latest.kind is :accept | :confirm | :complete
  @buyer_id != @listing.seller_id and has_deal == @holds_deal()
}

// The user's place as a buyer of this car.
pub fn own_seat(db: State, user: User, car_id: Str) -> Seat? {
  find_seat(db, user.id, car_id, user.id)
}

pub fn seats_as_buyer(db: State, user: User) -> List<Seat> {
  keys_of_buyer(db, user.id).filter_map(key => own_seat(db, user, key.0))
}

// Every negotiation about a car, if the user is its seller.
pub fn seats_as_seller(db: State, user_id: Str, car_id: Str) -> List<Seat> {
  claim every found in result {
    found.car_id == car_id and found.is_saved_in(db) and found.listing.seller_id == user_id
  }

  claim every buyer_id: Text {
    if db.listings.row(car_id)?.seller_id == user_id
        and db.negotiation(car_id, buyer_id) is not none {
      any found in result { found.buyer_id == buyer_id }
    }
  }

  claim result.all_distinct(found => found.buyer_id)

  if db.listings.get(car_id)?.seller_id != user_id { return [] }
  keys_of_car(db, car_id).filter_map(key => find_seat(db, user_id, key.0, key.1))
}

// Which of a car's buyers to mail. This looks at their negotiations whoever has asked, so a claim
// in main.stet keeps it for that.
pub fn buyers_to_mail(db: State, car_id: Str, is_concerned: fn(Seat) -> Bool) -> List<Text> {
  keys_of_car(db, car_id)
    .map(key => key.1)
    .filter(id => find_seat(db, id, car_id, id) is some(found) and is_concerned(found))
}

fn find_seat(db: State, user_id: Str, car_id: Str, buyer_id: Str) -> Seat? {
  claim if result is not none {
    user_id == buyer_id or db.listings.row(car_id)?.seller_id == user_id
  }

  found = try db.listings.get(car_id)
  if user_id != buyer_id and not is_seller(user_id, found) { return none }
  stored = try db.negotiations.get((car_id, buyer_id))
  reader = private_rows.read_as(buyer_id)
  negotiation = try stored.read(reader)
  side: Side = if user_id == buyer_id { :buyer } else { :seller }
  parties = db.parties(found, buyer_id)
  Seat { car_id, buyer_id, side, listing: found, negotiation, parties, reader }
}

pub fn messages(db: State, own: Seat) -> List<Message> {
  message_rows(db, own.car_id, own.buyer_id).filter_map(row => copy row.1.read(own.reader))
}

pub fn own_sends(db: State, tx: Tx) -> Sends {
  stored = db.sends.get(tx.user_id) else return Sends {}
  stored.read(private_rows.read_as(tx.user_id)) else Sends {}
}

// ## Walks
// Each has a name so that access_lemmas.stet can say what it finds.

fn keys_of_buyer(db: State, buyer_id: Str) -> List<(Text, Text)> {
  db.negotiations.all_with_key(it => it.buyer, buyer_id).keys()
}

fn keys_of_car(db: State, car_id: Str) -> List<(Text, Text)> {
  db.negotiations.all().under(car_id).keys()
}

fn message_rows(
  db: State,
  car_id: Str,
  buyer_id: Str,
) -> List<((Text, Text, Int), Private<Message>)> {
  db.messages.all().under((car_id, buyer_id)).to_list()
}
