// Proves that no reply gives away someone else's negotiation. Each proof runs the real exports on
// two States, which differ in any way that the user mustn't learn, and compares the replies and the
// refusals. Nothing calls this code.
import time { Date }
import server/backend { Now, User }
import ../share/calendar { dubai_date }
import ./access
import ./account
import ./activity
import ./board { Search }
import ./listings
import ./negotiations { summarize }
import ./photos
import ./ranking { offers_on }
import ./state { Listing, State }

// ## What's secret
// These call nothing in access.stet, or a mistake there would change the rule along with the code.

// Roles play no part, so staff and admins are strangers too.
pub spec fn is_stranger(db: State, user_id: Str, car_id: Str, buyer_id: Str) -> Bool {
  db.listings.row(car_id) is some(listing) and user_id != listing.seller_id and user_id != buyer_id
}

// Someone may learn that a car is promised, but not to whom.
pub spec fn listings_look_alike(a: Listing?, b: Listing?, user_id: Str) -> Bool {
  if identical(a, b) { return true }
  (some(first), some(second)) = (a, b) else return false
  (:promised(one), :promised(other)) = (first.status, second.status) else return false
  user_id != one
    and user_id != other
    and user_id != first.seller_id
    and identical(Listing { ..first, status: second.status }, second)
}

// Other people's negotiations and messages may differ in any way, or be in just one of the States.
pub spec fn look_alike(a: State, b: State, user_id: Str) -> Bool {
  // A new table won't compile until it's listed here.
  State { names, listings: cars, photos: files, negotiations: moves, messages } = a

  identical(names, b.names)
    and identical(files, b.photos)
    and (every id: Text {
      listings_look_alike(cars.row(id), b.listings.row(id), user_id)
    })
    and (every key: (Text, Text) {
      is_stranger(a, user_id, key.0, key.1) or identical(moves.row(key), b.negotiations.row(key))
    })
    and (every key: (Text, Text, Int) {
      is_stranger(a, user_id, key.0, key.1) or identical(messages.row(key), b.messages.row(key))
    })
}

// ## Reads

// Every read that's given the State, with its arguments. Add a case for each new one.
pub type Query =
  | my_name
  | find(search: Search)
  | one(car_id: Text)
  | advert_to_edit(car_id: Text)
  | photo(car_id: Text, id: Text)
  | thread(car_id: Text, buyer_id: Text)
  | for_car(car_id: Text)
  | selling
  | buying
  | waiting

pub fn no_query_tells(a: State, b: State, user: User, now: Now, query: Query) -> ProofOnly<Bool>
    fails nothing {
  proved require look_alike(a, b, user.id)
  claim result

  today = dubai_date(now)
  match query {
    :my_name => agree(a, b, db => account.my_name(user, db))
    :find(search) => {
      proof access.same_board(a, b, user.id, today)
      agree(a, b, db => board.find(user, db, now, search))
    }
    :one(car_id) => agree(a, b, db => listings.one(user, db, now, car_id))
    :advert_to_edit(car_id) => agree(a, b, db => listings.advert_to_edit(user, db, car_id))
    :photo(car_id, id) => agree(a, b, db => photos.file_for(user, db, today, car_id, id))
    :thread(car_id, buyer_id) => {
      proof access.same_messages(a, b, user.id, car_id, buyer_id)
      agree(a, b, db => negotiations.thread(user, db, now, car_id, buyer_id))
    }
    :for_car(car_id) => {
      proof same_offers(a, b, user, car_id, today)
      agree(a, b, db => ranking.for_car(user, db, now, car_id))
    }
    :selling => {
      proof same_selling(a, b, user, now)
      agree(a, b, db => activity.selling(user, db, now))
    }
    :buying => {
      proof same_buying(a, b, user, now)
      agree(a, b, db => activity.buying(user, db, now))
    }
    :waiting => {
      proof same_selling(a, b, user, now)
      proof same_buying(a, b, user, now)
      agree(a, b, db => activity.waiting(user, db, now))
    }
  }
}

fn agree<T, E>(a: State, b: State, ask: fn(State) -> T fails E) -> ProofOnly<Bool> {
  (first, second) = (outcome(() => ask(a)), outcome(() => ask(b)))
  proof_only(identical(first, second))
}

type Outcome<T, E> = replied(T) | refused(E)

fn outcome<T, E>(call: fn() -> T fails E) -> Outcome<T, E> {
  :replied(call() catch failure { return :refused(failure) })
}

// ## Lemmas

proof fn same_offers(a: State, b: State, user: User, car_id: Str, today: Date) {
  require look_alike(a, b, user.id)
  claim if offers_on(a, user, car_id, today) returns x
      and offers_on(b, user, car_id, today) returns y {
    identical(x, y)
  }

  access.same_seats_as_seller(a, b, user, car_id)
}

proof fn same_selling(a: State, b: State, user: User, now: Now) {
  require look_alike(a, b, user.id)
  claim if activity.selling(user, a, now) returns x and activity.selling(user, b, now) returns y {
    identical(x, y)
  }

  access.same_own_listings(a, b, user)
  spec today = dubai_date(now)
  prove every car_id: Text {
    if offers_on(a, user, car_id, today) returns x and offers_on(b, user, car_id, today) returns y {
      identical(x, y)
    }
  } by {
    same_offers(a, b, user, car_id, today)
  }
}

proof fn same_buying(a: State, b: State, user: User, now: Now) {
  require look_alike(a, b, user.id)
  claim if activity.buying(user, a, now) returns x and activity.buying(user, b, now) returns y {
    identical(x, y)
  }

  same_summaries(a, b, user, dubai_date(now))
}

proof fn same_summaries(a: State, b: State, user: User, today: Date) {
  require look_alike(a, b, user.id)
  claim if access.seats_as_buyer(a, user) returns x and access.seats_as_buyer(b, user) returns y {
    x.size == y.size and every i in 0..x.size {
      if summarize(a, x[i], today) returns p and summarize(b, y[i], today) returns q {
        identical(p, q)
      }
    }
  }

  access.same_seats_as_buyer(a, b, user)
}
