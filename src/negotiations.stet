// Making offers and counteroffers, and answering them.
import calls { Seen }
import time { Date }
import server/backend { Now, Tx, User }
import ../share/calendar { day_text, dubai_date }
import ../share/cars { Advert, Showing }
import ../share/moves { Move, MoveKind, Side, Stage, first_day_to_counter }
import ../share/pricing { Terms }
import ./access { Seat }
import ./account
import ./alerts
import ./allowance
import ./bargaining
import ./chat { Entry }
import ./photos { Photo }
import ./state { Listing, Negotiation, State }

// What someone was looking at when they made a move. Their screen may be out of date, so the move
// is refused if any of it has changed.
pub data Position { car_id: Text, buyer_id: Text, showing: Showing, move_count: Int, terms: Terms }

// Turning backups on or off doesn't change the deal's own position, so it can't hold up a call-off.
fn position_of(seat: Seat, today: Date) -> Position {
  Position {
    car_id: seat.car_id,
    buyer_id: seat.buyer_id,
    showing: seat.listing.showing(is_backup: seat.takes_backups(today) and not seat.holds_deal()),
    move_count: seat.negotiation.earlier.size + 1,
    terms: seat.negotiation.latest.terms,
  }
}

// A negotiation as one `side` sees it. `offer` is the buyer's latest, and `choices` are the moves
// that this side may make.
pub data Summary {
  position: Position,
  advert: Advert,
  cover: Photo?,
  side: Side,
  other_name: Text,
  is_other_disabled: Bool,
  stage: Stage,
  latest: Move,
  offer: Terms,
  is_offer_live: Bool,
  has_listing_changed: Bool,  // in its facts or description, or by losing a photo, since that offer
  choices: List<MoveKind>,
  takes_backups: Bool,
  may_turn_on_backups: Bool,
  is_taken_down: Bool,  // during this deal, which other bidders aren't told
  today: Date,
}

pub fn summarize(db: State, seat: Seat, today: Date) -> Summary {
  claim result.position.buyer_id == seat.buyer_id and identical(result.advert, seat.listing.advert)
  claim seat.negotiation.is_buyers_latest(result.offer)

  // The page shows `latest` and `advert`, and sends back `position`.
  claim result.latest == seat.negotiation.latest and result.position.terms == result.latest.terms
  claim result.position.showing.car == result.advert.car
  claim result.position.showing.revision == seat.listing.revision

  claim result.stage.is_open()
    == bargaining.stands(seat.listing, seat.parties, seat.negotiation.latest, today)
  claim result.is_offer_live
    == bargaining.is_on_table(seat.listing, seat.parties, seat.negotiation, today)

  Seat { listing, negotiation, parties, side, .. } = seat
  (latest, offer) = (negotiation.latest, negotiation.buyers_offer())
  stage = bargaining.stage(listing, parties, latest, today)
  Summary {
    position: position_of(seat, today),
    advert: listing.advert,
    cover: photos.cover(db, seat.car_id),
    side,
    other_name: account.name_of(db, seat.other_id()),
    is_other_disabled: seat.is_other_disabled(),
    stage,
    latest,
    offer: offer.terms,
    is_offer_live: bargaining.has_live_offer(listing, parties, negotiation, today),
    has_listing_changed: listing.is_revised_since(offer),
    choices: MoveKind.all.filter(
      kind => bargaining.refusal(listing, parties, latest, side, kind, today) is none
    ),
    takes_backups: seat.takes_backups(today),
    may_turn_on_backups: side is :seller
      and seat.holds_deal()
      and listing.backups is not :on
      and bargaining.backups_refusal(listing, latest, today) is none,
    is_taken_down: seat.holds_deal() and listing.backups is :barred,
    today,
  }
}

pub data Thread { summary: Summary, entries: List<Entry> }

export query thread(user: User, db: State, now: Now, car_id: Text, buyer_id: Text) -> Thread {
  seat = access.seat(db, user, car_id, buyer_id)
  Thread { summary: summarize(db, seat, dubai_date(now)), entries: chat.entries(db, seat) }
}

// Makes a buyer's first offer on a car.
export mutation open(edit db: State, edit tx: Tx, car_id: Text, seen: Seen<Showing>, terms: Terms) {
  claim if succeeds { db.negotiation(car_id, tx.user_id)?.latest.terms == terms }
  claim if succeeds { is_as_shown(db, car_id, seen.value) }
  claim if succeeds { seen.value.is_backup == is_promised(db, car_id) }

  today = dubai_date(tx.now)
  listing = access.listing_to_buy(db, tx, car_id, today)
  seen.check_unchanged(listing.showing(is_backup: access.takes_backups(db, listing, today)))
  check_handover(listing, terms.handover, today)
  allowance.spend_offer(edit db, tx)
  parties = db.parties(listing, tx.user_id)
  if not parties.are_enabled() {
    panic("a disabled account is signed out, and its cars are hidden")
  }

  latest = Move {
    kind: :propose,
    by: :buyer,
    terms,
    at: tx.now,
    edition: listing.edition,
    times_disabled: parties.times_disabled(),
    revision: listing.revision,
  }

  db.put_negotiation(car_id, tx.user_id, Negotiation { earlier: [], latest })
  alerts.of_first_offer(edit tx, access.seat_to_write(db, tx, car_id, tx.user_id))
}

// Replaces whatever was proposed before.
export mutation propose(edit db: State, edit tx: Tx, seen: Seen<Position>, terms: Terms) {
  claim if succeeds { is_followed(db, seen.value, :propose, terms) }
  claim if succeeds {
    seen.value.showing.is_backup == is_promised(db, seen.value.car_id)
  }

  today = dubai_date(tx.now)
  seat = seat_to_move(db, tx, seen, :propose)
  check_handover(seat.listing, terms.handover, today)
  if seat.side is :seller { check_counter(seat, terms.handover, today) }
  check_not_flooding(seat, tx.now)
  add_move(edit db, edit tx, seat, :propose, terms)
  allowance.spend_offer(edit db, tx)
}

// Makes any other move, which is about the terms that were proposed last.
export mutation decide(edit db: State, edit tx: Tx, seen: Seen<Position>, kind: MoveKind) {
  claim if succeeds { is_followed(db, seen.value, kind, seen.value.terms) }

  // The store's rules would all hold if every acceptance were refused.
  claim if kind is :accept
      and may_accept(old db, old tx.user_id, seen.value, dubai_date(old tx.now)) {
    succeeds
  }

  if kind is :propose { fail calls.invalid("An offer needs a price and a day.") }
  seat = seat_to_move(db, tx, seen, kind)
  add_move(edit db, edit tx, seat, kind, seat.negotiation.latest.terms)
  Seat { car_id, listing, .. } = seat
  match kind {
    :accept => db.listings.put(car_id, listing.with_status(:promised(seat.buyer_id)))
    :call_off => {
      if listing.backups is :on { alerts.of_backups(db, edit tx, car_id, :freed) }
      db.listings.put(car_id, listing.called_off(seat.parties.seller, dubai_date(tx.now)))
    }
    :complete if listing.backups is :on => {
      alerts.of_backups(db, edit tx, car_id, :lapsed)
      db.listings.put(car_id, listing.with_backups(:off))
    }
    else => {}
  }
}

// Whether this move has been saved, straight after the one that was on the screen, about that car.
spec fn is_followed(db: State, seen: Position, kind: MoveKind, terms: Terms) -> Bool {
  db.negotiation(seen.car_id, seen.buyer_id) is some(saved)
    and saved.earlier.size == seen.move_count
    and saved.latest.kind == kind
    and saved.latest.terms == terms
    and is_as_shown(db, seen.car_id, seen.showing)
}

spec fn is_as_shown(db: State, car_id: Str, seen: Showing) -> Bool {
  db.listings.row(car_id) is some(listing)
    and listing.advert.car == seen.car
    and listing.revision == seen.revision
}

spec fn is_promised(db: State, car_id: Str) -> Bool {
  db.listings.row(car_id)?.status is some(:promised(_))
}

// Whether the user is looking at the other side's newest proposal, which stands and isn't a backup.
spec fn may_accept(db: State, user_id: Str, seen: Position, today: Date) -> Bool {
  listing = db.listings.row(seen.car_id) else return false
  saved = db.negotiation(seen.car_id, seen.buyer_id) else return false
  answerer_id = if saved.latest.by is :buyer { listing.seller_id } else { seen.buyer_id }
  user_id == answerer_id
    and seen.buyer_id != listing.seller_id
    and bargaining.stands(listing, db.parties(listing, seen.buyer_id), saved.latest, today)
    and listing.status is :for_sale
    and not seen.showing.is_backup
    and is_as_shown(db, seen.car_id, seen.showing)
    and seen.move_count == saved.earlier.size + 1
    and seen.terms == saved.latest.terms
}

const moved_on =
  "This negotiation has changed since you saw it. Look at the newest offer, and try again."

fn seat_to_move(db: State, tx: Tx, seen: Seen<Position>, kind: MoveKind) -> Seat {
  // These are all that the proofs of the store's rules need, which spares them a long search.
  claim if succeeds { result.is_saved_in(db) and result.belongs_to(tx.user_id) }
  claim if succeeds { position_of(result, dubai_date(tx.now)) == seen.value }
  claim if succeeds {
    (last, today) = (result.negotiation.latest, dubai_date(tx.now))
    match kind {
      :accept => bargaining.stands(result.listing, result.parties, last, today)
        and last.by != result.side
        and result.listing.status is :for_sale
      :call_off => last.kind is :accept | :confirm and result.holds_deal()
      :confirm => last.kind is :accept and result.holds_deal() and last.terms.handover <= today
      :complete => last.kind is :confirm
        and result.holds_deal()
        and last.by != result.side
        and last.terms.handover <= today
      else => last.kind is not (:accept | :confirm | :complete)
        and result.listing.is_on_board(result.parties.seller, today)
        and not result.holds_deal()
        and result.parties.are_enabled()
    }
  }

  seat = access.seat_to_write(db, tx, seen.value.car_id, seen.value.buyer_id)
  seen.check_unchanged(position_of(seat, dubai_date(tx.now)), message: moved_on)
  refusal = bargaining.refusal(
    seat.listing,
    seat.parties,
    seat.negotiation.latest,
    seat.side,
    kind,
    dubai_date(tx.now),
  )
  if refusal is some(reason) { fail calls.invalid(reason) }
  seat
}

fn check_handover(listing: Listing, handover: Date, today: Date) {
  refusal = bargaining.handover_refusal(handover, today, listing.advert.departure.last_safe_day)
  if refusal is some(reason) { fail calls.invalid(reason, field: "handover") }
}

fn check_counter(seat: Seat, handover: Date, today: Date) {
  first = first_day_to_counter(
    seat.negotiation.buyers_offer().terms,
    seat.listing.advert.departure,
    today,
  )
  if handover < first {
    fail calls.invalid(
      "A counteroffer can't be for a day before {day_text(first)}.",
      field: "handover",
    )
  }
}

const most_proposals_a_day = 20

fn check_not_flooding(seat: Seat, now: Moment) {
  recent = seat.negotiation.moves()
    .count(it => it.kind is :propose and it.by == seat.side and now - it.at < 24h)
  if recent >= most_proposals_a_day {
    fail calls.invalid(
      "You've made {most_proposals_a_day} offers here in a day. Try again tomorrow."
    )
  }
}

fn add_move(edit db: State, edit tx: Tx, seat: Seat, kind: MoveKind, terms: Terms) {
  claim if succeeds {
    db.negotiations.differs_only_at(old db.negotiations, (seat.car_id, seat.buyer_id))
      and db.negotiation(seat.car_id, seat.buyer_id) is some(saved)
      and saved.earlier == seat.negotiation.earlier + [seat.negotiation.latest]
      and saved.latest == move_from(seat, kind, terms, tx.now)
  }

  alerts.of_move(db, edit tx, seat, kind)
  latest = move_from(seat, kind, terms, tx.now)
  db.put_negotiation(seat.car_id, seat.buyer_id, Negotiation {
    earlier: seat.negotiation.moves(),
    latest,
  })
}

fn move_from(seat: Seat, kind: MoveKind, terms: Terms, at: Moment) -> Move {
  times_disabled = seat.parties.times_disabled()
  Listing { edition, revision, .. } = seat.listing
  Move { kind, by: seat.side, terms, at, edition, times_disabled, revision }
}
