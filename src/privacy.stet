// Proves that no reply gives away someone else's negotiation. Each proof runs the real exports on
// two States, which differ in any way that the user mustn't learn, and compares the replies and the
// refusals. Nothing calls this code.
import calls { Edit, Seen }
import time { Date }
import server/backend { Now, Staff, Tx, User }
import server/backend_uploads { SavedFile }
import ../share/calendar { dubai_date }
import ../share/cars { Advert, Showing }
import ../share/moves { MessageText, MoveKind }
import ../share/pricing { Terms }
import ./access
import ./account
import ./activity
import ./backups
import ./board { Search }
import ./chat
import ./lapses
import ./listings
import ./negotiations { Position, summarize }
import ./people
import ./photos
import ./ranking { offers_on }
import ./state { Listing, State }

// ## What's secret
// These call nothing in access.stet, or a mistake there would change the rule along with the code.

// Roles play no part, so staff and admins are strangers too.
pub spec fn is_stranger(db: State, user_id: Str, car_id: Str, buyer_id: Str) -> Bool {
  db.listings.row(car_id) is some(listing) and user_id != listing.seller_id and user_id != buyer_id
}

// Someone may learn that a car is promised and whether backups are on, but not to whom it's
// promised, or why they're off.
pub spec fn listings_look_alike(a: Listing?, b: Listing?, user_id: Str) -> Bool {
  if identical(a, b) { return true }
  (some(first), some(second)) = (a, b) else return false
  (:promised(one), :promised(other)) = (first.status, second.status) else return false
  user_id != one
    and user_id != other
    and user_id != first.seller_id
    and (first.backups is :on) == (second.backups is :on)
    and identical(Listing { ..first, status: second.status, backups: second.backups }, second)
}

// Other people's negotiations, messages and sends may differ in any way, or be in just one State.
pub spec fn look_alike(a: State, b: State, user_id: Str) -> Bool {
  // A new table won't compile until it's listed here.
  State { names, standings, listings: cars, photos: files, negotiations: moves, messages, sends } =
    a

  identical(names, b.names)
    and identical(standings, b.standings)
    and identical(sends.row(user_id), b.sends.row(user_id))
    and identical(files, b.photos)
    and (every id: Text {
      listings_look_alike(cars.row(id), b.listings.row(id), user_id)
    })
    and (every key: (Text, Text) {
      is_stranger(a, user_id, key.0, key.1) or identical(moves.row(key), b.negotiations.row(key))
    })
    and (every key: (Text, Text, Int) {
      is_stranger(a, user_id, key.0, key.1) or identical(messages.row(key), b.messages.row(key))
    })
}

// ## Reads

// Every read that's given the State, with its arguments. Add a case for each new one.
pub type Query =
  | my_name
  | find(search: Search)
  | one(car_id: Text)
  | advert_to_edit(car_id: Text)
  | photo(car_id: Text, id: Text)
  | thread(car_id: Text, buyer_id: Text)
  | for_car(car_id: Text)
  | lapsing(car_id: Text)
  | selling
  | buying
  | waiting

pub fn no_query_tells(a: State, b: State, user: User, now: Now, query: Query) -> ProofOnly<Bool>
    fails nothing {
  proved require look_alike(a, b, user.id)
  claim result

  today = dubai_date(now)
  match query {
    :my_name => agree(a, b, db => account.my_name(user, db))
    :find(search) => {
      proof same_search(a, b, user, now, search)
      agree(a, b, db => board.find(user, db, now, search))
    }
    :one(car_id) => agree(a, b, db => listings.one(user, db, now, car_id))
    :advert_to_edit(car_id) => agree(a, b, db => listings.advert_to_edit(user, db, car_id))
    :photo(car_id, id) => agree(a, b, db => photos.file_for(user, db, today, car_id, id))
    :thread(car_id, buyer_id) => no_thread_tells(a, b, user, now, car_id, buyer_id)
    :for_car(car_id) => {
      proof same_offers(a, b, user, car_id, today)
      agree(a, b, db => ranking.for_car(user, db, now, car_id))
    }
    :lapsing(car_id) => {
      proof access.same_seats_as_seller(a, b, user.id, car_id)
      agree(a, b, db => lapses.count(user, db, now, car_id))
    }
    :selling => {
      proof same_selling(a, b, user, now)
      agree(a, b, db => activity.selling(user, db, now))
    }
    :buying => {
      proof same_buying(a, b, user, now)
      agree(a, b, db => activity.buying(user, db, now))
    }
    :waiting => {
      proof same_selling(a, b, user, now)
      proof same_buying(a, b, user, now)
      agree(a, b, db => activity.waiting(user, db, now))
    }
  }
}

// This case, and those for moves below, are too large to prove along with the rest.
fn no_thread_tells(
  a: State,
  b: State,
  user: User,
  now: Now,
  car_id: Text,
  buyer_id: Text,
) -> ProofOnly<Bool> fails nothing {
  proved require look_alike(a, b, user.id)
  claim result

  proof access.same_messages(a, b, user.id, car_id, buyer_id)
  proof same_summary(a, b, user, car_id, buyer_id, dubai_date(now))
  agree(a, b, db => negotiations.thread(user, db, now, car_id, buyer_id))
}

fn agree<T, E>(a: State, b: State, ask: fn(State) -> T fails E) -> ProofOnly<Bool> {
  (first, second) = (outcome(() => ask(a)), outcome(() => ask(b)))
  proof_only(identical(first, second))
}

// ## Writes

// Every write to a standing, a listing, a photo, a negotiation or a message. Add a case for each
// new one.
pub type Write =
  | set_standing(id: Text, is_disabled: Bool)
  | add(advert: Advert)
  | update(car_id: Text, change: Edit<Advert>, warned_of: Int)
  | set_paused(car_id: Text, is_paused: Bool)
  | take_down(car_id: Text)
  | turn_on_backups(car_id: Text)
  | turn_off_backups(car_id: Text, warned_of: Int)
  | add_photo(car_id: Text, file: SavedFile)
  | remove_photo(car_id: Text, id: Text, warned_of: Int)
  | open(car_id: Text, seen: Seen<Showing>, terms: Terms)
  | propose(seen: Seen<Position>, terms: Terms)
  | decide(seen: Seen<Position>, kind: MoveKind)
  | send(car_id: Text, buyer_id: Text, text: MessageText)

// The car and the buyer of the negotiation that it's addressed to, if any.
spec fn Write.target(self, writer_id: Text) -> (Text, Text)? {
  match self {
    :open(car_id, _, _) => (car_id, writer_id)
    :propose(seen, _) | :decide(seen, _) => (seen.value.car_id, seen.value.buyer_id)
    :send(car_id, buyer_id, _) => (car_id, buyer_id)
    else => none
  }
}

// Whether someone else is writing in a negotiation that the user has no part in.
spec fn Write.is_hidden(self, db: State, writer_id: Text, user_id: Str) -> Bool {
  writer_id != user_id
    and @target(writer_id) is some((car_id, buyer_id))
    and is_stranger(db, user_id, car_id, buyer_id)
}

// Whether the write is someone else's, and can be refused for something that differs in the two
// States. That's a count of what the writer has sent or been offered, or whether their deal with
// another buyer is final, can still take backups or is after the last safe day that they've sent.
// Only the writer gets the refusal.
spec fn Write.rests_on_secret(self, a: State, b: State, tx: Tx, user_id: Str) -> Bool {
  if tx.user_id == user_id { return false }
  today = dubai_date(tx.now)
  match self {
    :turn_on_backups(car_id) =>
      a.listings.row(car_id)?.status is some(:promised(buyer_id)) and buyer_id != user_id
    :update(car_id, _, _) if is_deal_final(a, car_id) != is_deal_final(b, car_id) => true
    :update(car_id, change, _)
      if day_ruled_out(a, car_id, change) != day_ruled_out(b, car_id, change) => true
    :update(car_id, _, _)
      | :remove_photo(car_id, _, _)
      | :turn_off_backups(car_id, _) => if lapses.at_stake(a, tx.user_id, car_id, today) returns x
          and lapses.at_stake(b, tx.user_id, car_id, today) returns y {
            x != y
          }
    :open(_, _, _) | :propose(_, _) | :send(_, _, _) =>
      not identical(a.sends.row(tx.user_id), b.sends.row(tx.user_id))
    else => false
  }
}

// This is none if the car has no deal.
spec fn is_deal_final(db: State, car_id: Str) -> Bool? {
  some(:promised(buyer_id)) = db.listings.row(car_id)?.status else return none
  deal = try db.negotiation(car_id, buyer_id)
  deal.latest.kind is :complete
}

// The day of the car's deal, if it's after the last safe day that `change` would save.
spec fn day_ruled_out(db: State, car_id: Str, change: Edit<Advert>) -> Date? {
  listing = try db.listings.row(car_id)
  :promised(buyer_id) = listing.status else return none
  day = try db.negotiation(car_id, buyer_id)?.latest.terms.handover
  sent = change.over(listing.advert) catch _ { return none }
  if sent.departure.last_safe_day < day { day } else { none }
}

// Any other write gets the same reply or refusal in both States, which then still look alike. So it
// neither tells the user a secret, nor copies one to where they could read it.
pub fn no_write_tells(
  a: State,
  b: State,
  tx: Tx,
  user_id: Str,
  staff: Staff,
  write: Write,
) -> ProofOnly<Bool> fails nothing {
  proved require look_alike(a, b, user_id) and not write.is_hidden(a, tx.user_id, user_id)
  claim result

  proof access.same_listing_count(a, b, user_id, tx.user_id)
  proof if write.target(tx.user_id) is some((car_id, buyer_id)) {
    access.same_messages(a, b, user_id, car_id, buyer_id)
  }

  proof if write is :update(car_id, _, _)
      | :remove_photo(car_id, _, _)
      | :turn_off_backups(car_id, _) {
    access.same_seats_as_seller(a, b, user_id, car_id)
  }

  both = Pair { a, b, tx, user_id, write }
  match write {
    :set_standing(id, is_disabled) =>
      both.agree((db, _) => people.set_standing(edit db, id, is_disabled))
    :add(advert) => both.agree((db, own) => listings.add(edit db, edit own, advert))
    :update(car_id, change, warned_of) =>
      both.agree((db, own) => listings.update(edit db, edit own, car_id, change, warned_of))
    :set_paused(car_id, is_paused) =>
      both.agree((db, own) => listings.set_paused(edit db, edit own, car_id, is_paused))
    :take_down(car_id) =>
      both.agree((db, own) => listings.take_down(staff, edit db, edit own, car_id))
    :turn_on_backups(car_id) => both.agree((db, own) => backups.turn_on(edit db, edit own, car_id))
    :turn_off_backups(car_id, warned_of) =>
      both.agree((db, own) => backups.turn_off(edit db, edit own, car_id, warned_of))
    :add_photo(car_id, file) =>
      both.agree((db, own) => photos.attach(edit db, edit own, car_id, file))
    :remove_photo(car_id, id, warned_of) =>
      both.agree((db, own) => photos.remove(edit db, edit own, car_id, id, warned_of))
    :open(car_id, seen, terms) => no_opening_tells(a, b, tx, user_id, car_id, seen, terms)
    :propose(seen, terms) => no_proposal_tells(a, b, tx, user_id, seen, terms)
    :decide(seen, kind) => no_decision_tells(a, b, tx, user_id, seen, kind)
    :send(car_id, buyer_id, text) =>
      both.agree((db, own) => chat.send(edit db, edit own, car_id, buyer_id, text))
  }
}

fn no_opening_tells(
  a: State,
  b: State,
  tx: Tx,
  user_id: Str,
  car_id: Text,
  seen: Seen<Showing>,
  terms: Terms,
) -> ProofOnly<Bool> fails nothing {
  proved require look_alike(a, b, user_id)
  proved require tx.user_id == user_id or not is_stranger(a, user_id, car_id, tx.user_id)
  claim result

  write = Write.open(car_id, seen, terms)
  Pair { a, b, tx, user_id, write }.agree(
    (db, own) => negotiations.open(edit db, edit own, car_id, seen, terms)
  )
}

fn no_proposal_tells(
  a: State,
  b: State,
  tx: Tx,
  user_id: Str,
  seen: Seen<Position>,
  terms: Terms,
) -> ProofOnly<Bool> fails nothing {
  proved require look_alike(a, b, user_id)
  proved require tx.user_id == user_id
    or not is_stranger(a, user_id, seen.value.car_id, seen.value.buyer_id)
  claim result

  proof same_entries(a, b, tx, user_id, seen.value.car_id, seen.value.buyer_id)
  proof access.same_seat_to_write(a, b, tx, user_id, seen.value.car_id, seen.value.buyer_id)
  write = Write.propose(seen, terms)
  Pair { a, b, tx, user_id, write }.agree(
    (db, own) => negotiations.propose(edit db, edit own, seen, terms)
  )
}

fn no_decision_tells(
  a: State,
  b: State,
  tx: Tx,
  user_id: Str,
  seen: Seen<Position>,
  kind: MoveKind,
) -> ProofOnly<Bool> fails nothing {
  proved require look_alike(a, b, user_id)
  proved require tx.user_id == user_id
    or not is_stranger(a, user_id, seen.value.car_id, seen.value.buyer_id)
  claim result

  proof same_entries(a, b, tx, user_id, seen.value.car_id, seen.value.buyer_id)
  proof access.same_seat_to_write(a, b, tx, user_id, seen.value.car_id, seen.value.buyer_id)
  write = Write.decide(seen, kind)
  Pair { a, b, tx, user_id, write }.agree(
    (db, own) => negotiations.decide(edit db, edit own, seen, kind)
  )
}

type Pair { a: read State, b: read State, tx: read Tx, user_id: Str, write: read Write }

fn Pair.agree<T, E>(self, write: fn(edit State, edit Tx) -> T fails E) -> ProofOnly<Bool> {
  (first, after_a) = rehearse(@a, @tx, write)
  (second, after_b) = rehearse(@b, @tx, write)
  proof_only(
    if first is :refused(_) or second is :refused(_) {
      identical(first, second) or @write.rests_on_secret(@a, @b, @tx, @user_id)
    } else {
      identical(first, second) and look_alike(after_a, after_b, @user_id)
    }
  )
}

// A hidden write changes nothing that the user can see, except that a car leaves the board when a
// deal begins, comes back if it's called off, and stops taking backups once it's final.
pub fn hidden_write_leaves_no_trace(
  before: State,
  tx: Tx,
  user_id: Str,
  write: Write,
) -> ProofOnly<Bool> fails nothing {
  proved require write.is_hidden(before, tx.user_id, user_id)
  claim result

  (answer, after) = match write {
    :open(car_id, seen, terms) =>
      rehearse(before, tx, (db, own) => negotiations.open(edit db, edit own, car_id, seen, terms))
    :propose(seen, terms) =>
      rehearse(before, tx, (db, own) => negotiations.propose(edit db, edit own, seen, terms))
    :decide(seen, kind) =>
      rehearse(before, tx, (db, own) => negotiations.decide(edit db, edit own, seen, kind))
    :send(car_id, buyer_id, text) =>
      rehearse(before, tx, (db, own) => chat.send(edit db, edit own, car_id, buyer_id, text))
    else => return proof_only(false)
  }

  expected = with_public_news(copy before, write, dubai_date(tx.now))
  proof_only(answer is :refused(_) or look_alike(expected, after, user_id))
}

fn with_public_news(take db: State, write: Write, today: Date) -> State {
  :decide(seen, kind) = write else return db
  Position { car_id, buyer_id, .. } = seen.value
  listing = db.listings.get(car_id) else return db
  if kind is :accept {
    db.listings.put(car_id, listing.with_status(:promised(buyer_id)))
  }

  if kind is :call_off {
    db.listings.put(car_id, listing.called_off(db.standing(listing.seller_id), today))
  }

  // This is just what the seller's turning them off would do.
  if kind is :complete and listing.backups is :on {
    db.listings.put(car_id, listing.with_backups(:off))
  }

  db
}

// Returns the write's answer, and the State that it would save if it isn't refused.
fn rehearse<T, E>(
  before: State,
  tx: Tx,
  write: fn(edit State, edit Tx) -> T fails E,
) -> (Outcome<T, E>, State) {
  var after = copy before, own = copy tx

  // allow(lost-edit): it's a dry run.
  answer = outcome(() => write(edit after, edit own))
  (answer, after)
}

type Outcome<T, E> = replied(T) | refused(E)

fn outcome<T, E>(call: fn() -> T fails E) -> Outcome<T, E> {
  :replied(call() catch failure { return :refused(failure) })
}

// ## Lemmas

proof fn same_search(a: State, b: State, user: User, now: Now, search: Search) {
  require look_alike(a, b, user.id)
  claim if board.find(user, a, now, search) returns x
      and board.find(user, b, now, search) returns y {
    identical(x, y)
  }

  spec today = dubai_date(now)
  access.same_board(a, b, user.id, today)
  prove every words: List<Text> {
    if board.matches(a, search, words, today) returns x
        and board.matches(b, search, words, today) returns y {
      identical(x, y)
    }
  } by {
    if access.listing_ids(a) returns ids {
      same_filter_map(
        ids,
        id => board.match_of(a, id, search, words, today),
        id => board.match_of(b, id, search, words, today),
      )
    }
  }
}

proof fn same_filter_map<T: Exact + Copy>(ids: [Text], f: fn(Text) -> T?, g: fn(Text) -> T?) {
  require every id in ids { identical(f(id), g(id)) }
  claim identical(ids.filter_map(f), ids.filter_map(g))

  if ids.size > 0 { same_filter_map(ids[..ids.size - 1], f, g) }
}

proof fn same_offers(a: State, b: State, user: User, car_id: Str, today: Date) {
  require look_alike(a, b, user.id)
  claim if offers_on(a, user, car_id, today) returns x
      and offers_on(b, user, car_id, today) returns y {
    identical(x, y)
  }

  access.same_seats_as_seller(a, b, user.id, car_id)
}

proof fn same_selling(a: State, b: State, user: User, now: Now) {
  require look_alike(a, b, user.id)
  claim if activity.selling(user, a, now) returns x and activity.selling(user, b, now) returns y {
    identical(x, y)
  }

  access.same_own_listings(a, b, user)
  spec today = dubai_date(now)
  prove every car_id: Text {
    if offers_on(a, user, car_id, today) returns x and offers_on(b, user, car_id, today) returns y {
      identical(x, y)
    }
  } by {
    same_offers(a, b, user, car_id, today)
  }
}

proof fn same_buying(a: State, b: State, user: User, now: Now) {
  require look_alike(a, b, user.id)
  claim if activity.buying(user, a, now) returns x and activity.buying(user, b, now) returns y {
    identical(x, y)
  }

  same_summaries(a, b, user, dubai_date(now))
}

proof fn same_summaries(a: State, b: State, user: User, today: Date) {
  require look_alike(a, b, user.id)
  claim if access.seats_as_buyer(a, user) returns x and access.seats_as_buyer(b, user) returns y {
    x.size == y.size and every i in 0..x.size {
      if summarize(a, x[i], today) returns p and summarize(b, y[i], today) returns q {
        identical(p, q)
      }
    }
  }

  access.same_seats_as_buyer(a, b, user)
}

proof fn same_summary(a: State, b: State, user: User, car_id: Str, buyer_id: Str, today: Date) {
  require look_alike(a, b, user.id)
  claim if access.seat(a, user, car_id, buyer_id) returns x
      and access.seat(b, user, car_id, buyer_id) returns y
      and summarize(a, x, today) returns p
      and summarize(b, y, today) returns q {
    identical(p, q)
  }

  if access.seat(a, user, car_id, buyer_id) returns x
      and access.seat(b, user, car_id, buyer_id) returns y {
    prove x.is_like(y)
  }
}

proof fn same_entries(a: State, b: State, tx: Tx, user_id: Str, car_id: Str, buyer_id: Str) {
  require look_alike(a, b, user_id)
  require tx.user_id == user_id or not is_stranger(a, user_id, car_id, buyer_id)
  claim if access.seat_to_write(a, tx, car_id, buyer_id) returns x
      and access.seat_to_write(b, tx, car_id, buyer_id) returns y
      and chat.entries(a, x) returns p
      and chat.entries(b, y) returns q {
    identical(p, q)
  }

  access.same_messages(a, b, user_id, car_id, buyer_id)
}
