// What each of the store's rules asks of one row. A row is none before it's added, and after it's
// removed. These deliberately share no code with bargaining.stet, which they're a check on.
part of state

// ## Accounts

fn counts_disabling(was: Standing, now: Standing) -> Bool {
  now.times_disabled > was.times_disabled
    or (now.times_disabled == was.times_disabled and (was.is_disabled or not now.is_disabled))
}

fn State.parties_to(self, car_id: Str, buyer_id: Str) -> Parties? {
  listing = try @listings.get(car_id)
  Parties { seller: @standing(listing.seller_id), buyer: @standing(buyer_id) }
}

fn neither_is_disabled(parties: Parties) -> Bool {
  not (parties.seller.is_disabled or parties.buyer.is_disabled)
}

// A proposal notes both accounts' counts, and is only accepted if they're still the same.
fn trades_while_enabled(parties: Parties?, before: Negotiation?, after: Negotiation?) -> Bool {
  move = after?.latest else return true
  noted = match move.kind {
    :propose => some(move.times_disabled)
    :accept => before?.latest.times_disabled
    else => return true
  }

  parties is some(both)
    and neither_is_disabled(both)
    and noted == (both.seller.times_disabled, both.buyer.times_disabled)
}

// ## Daily limits

fn State.sends_of(self, user_id: Str) -> Sends {
  stored = @sends.get(user_id) else return Sends {}
  stored.read(private_rows.read_as(user_id)) else Sends {}
}

fn move_count(row: Private<Negotiation>) -> Int {
  negotiation = row.read(private_rows.read_as(row.owner)) else return 0
  negotiation.earlier.size + 1
}

// Whether one more is noted, within the limit, and none from the last 24 hours is forgotten.
fn adds_send(before: [Moment], after: [Moment], now: Moment, most: Int) -> Bool {
  after == before.filter(at => now - at < 24h) + [now] and after.size <= most
}

// ## Listings

// All that a buyer can do to a listing is begin or end their own deal, which may end its backups.
// All that staff can do is take it down, which is final.
fn may_change_listing(user_id: Str, rank: Int, before: Listing?, after: Listing?) -> Bool {
  now = after else return false
  was = before else return now.seller_id == user_id
  if now.seller_id != was.seller_id or was.status is :taken_down { return false }
  ends_backups = now.status == was.status and was.backups is :on
  is_own_deal = if was.status == :promised(user_id) {
    now.status == (if was.backups is :barred { Status.taken_down } else { Status.for_sale })
      or (ends_backups and now.backups is :off)
  } else {
    was.status is :for_sale and now.status == :promised(user_id)
  }

  is_takedown = rank >= Role.staff.rank()
    and (now.status is :taken_down or (ends_backups and now.backups is :barred))
  was.seller_id == user_id or ((is_own_deal or is_takedown) and now.advert == was.advert)
}

// The status has to stay the same, so every deal starts with backups off.
fn starts_backups_properly(user_id: Str, today: Date, before: Listing?, after: Listing?) -> Bool {
  if after?.backups != :on { return true }
  (some(was), some(now)) = (before, after) else return false
  may_start = was.status is :promised(_)
    and user_id == was.seller_id
    and today <= was.advert.departure.last_safe_day
  now.status == was.status and (was.backups is :on or may_start)
}

fn stays_down(before: Listing?, after: Listing?) -> Bool {
  (some(was), some(now)) = (before, after) else return true
  if was.status is not :promised(_) or was.backups is not :barred { return true }
  now.status is :taken_down or (now.status == was.status and now.backups is :barred)
}

fn takes_offers(listing: Listing) -> Bool {
  listing.status is :for_sale or (listing.status is :promised(_) and listing.backups is :on)
}

fn keeps_promised_advert(before: Listing?, after: Listing?) -> Bool {
  was = before else return true
  if was.status is not :promised(_) { return true }
  after is some(now) and now.advert == Advert { ..was.advert, departure: now.advert.departure }
}

// `deal` and `deal_after` are the negotiation of the buyer that the car was promised to.
fn moves_departure_alone(
  before: Listing?,
  after: Listing?,
  deal: Negotiation?,
  deal_after: Negotiation?,
) -> Bool {
  (some(was), some(now)) = (before, after) else return true
  if now.advert.departure == was.advert.departure { return true }
  not is_final(deal)
    and deal_after == deal
    and now.status == was.status
    and now.backups == was.backups
}

// `deal` is the negotiation of the buyer that the car is now promised to. An earlier release may
// have left it too late, and then it can stay so while the departure does.
fn keeps_deal_in_time(before: Listing?, after: Listing?, deal: Negotiation?) -> Bool {
  (some(now), some(agreed)) = (after, deal) else return true
  is_as_it_was = before?.status == now.status and before?.advert.departure == now.advert.departure
  is_as_it_was or agreed.latest.terms.handover <= now.advert.departure.last_safe_day
}

fn may_change_photos(listing: Listing?) -> Bool { listing?.status is some(:for_sale | :paused) }

// This names what may change, so that a field that's added to Advert counts as describing the car.
fn describes_same_car(was: Advert, now: Advert) -> Bool {
  now == Advert { ..was, area: now.area, asking_price: now.asking_price, departure: now.departure }
}

fn is_revised(before: Listing?, after: Listing?) -> Bool {
  (some(was), some(now)) = (before, after) else return false
  now.edition > was.edition and now.revision > was.revision
}

fn outdates_old_screens(before: Listing?, after: Listing?) -> Bool {
  (some(was), some(now)) = (before, after) else return true
  now.revision > was.revision
    or (now.revision == was.revision and describes_same_car(was.advert, now.advert))
}

fn outdates_old_offers(today: Date, before: Listing?, after: Listing?) -> Bool {
  (some(was), some(now)) = (before, after) else return true
  frees_backups = was.status is :promised(_) and was.backups is :on and now.status is :for_sale
  is_same_sale = describes_same_car(was.advert, now.advert)
    and ((now.status == was.status and now.backups == was.backups) or frees_backups)
    and today <= was.advert.departure.last_safe_day
  now.edition > was.edition or (is_same_sale and now.edition == was.edition)
}

// ## Negotiations
// `listing` is the car's, as it was before the change.

fn is_own_side(user_id: Str, buyer_id: Str, listing: Listing?, side: Side?) -> Bool {
  seller_id = listing?.seller_id else return false
  if buyer_id == seller_id { return false }
  (side == :buyer and user_id == buyer_id) or (side == :seller and user_id == seller_id)
}

fn adds_one_move(before: Negotiation?, after: Negotiation?) -> Bool {
  now = after else return false
  match before {
    some(was) => now.earlier == was.earlier + [was.latest]
    none => now.earlier.is_empty() and now.latest.kind is :propose and now.latest.by is :buyer
  }
}

fn hands_over_in_time(today: Date, listing: Listing?, after: Negotiation?) -> Bool {
  move = after?.latest else return true
  if move.kind is not (:propose | :accept) { return true }
  listing is some(car) and today <= move.terms.handover <= car.advert.departure.last_safe_day
}

// A proposal that noted a later edition would come to life once the listing had changed.
fn proposes_on_present_edition(listing: Listing?, after: Negotiation?) -> Bool {
  move = after?.latest else return true
  if move.kind is not :propose { return true }
  listing is some(car) and takes_offers(car) and move.edition == car.edition
}

fn proposes_on_present_revision(listing: Listing?, after: Negotiation?) -> Bool {
  move = after?.latest else return true
  move.kind is not :propose or (listing is some(car) and move.revision == car.revision)
}

fn accepts_only_newest(listing: Listing?, before: Negotiation?, after: Negotiation?) -> Bool {
  move = after?.latest else return true
  if move.kind is not :accept { return true }
  newest = before?.latest else return false
  newest.kind is :propose
    and newest.by != move.by
    and newest.terms == move.terms
    and newest.edition == listing?.edition
}

fn accepts_only_for_sale(listing: Listing?, after: Negotiation?) -> Bool {
  after?.latest.kind != :accept or listing?.status == :for_sale
}

// A confirmed handover counts as a deal, so without this, it would be a way round the rule above.
fn sees_deal_through(today: Date, before: Negotiation?, after: Negotiation?) -> Bool {
  (some(last), some(move)) = (before?.latest, after?.latest) else return true
  match (last.kind, move.kind) {
    (:accept | :confirm, :call_off) => true
    (:accept, :confirm) | (:confirm, :complete) =>
      move.terms == last.terms and move.terms.handover <= today
    (:accept | :confirm | :complete, _) | (_, :call_off | :confirm | :complete) => false
    else => true
  }
}

// The two confirmations are next to each other, so one from an earlier deal can't count.
fn is_final_by_both(before: Negotiation?, after: Negotiation?) -> Bool {
  move = after?.latest else return true
  if move.kind is not :complete { return true }
  before?.latest is some(last) and last.kind is :confirm and last.by != move.by
}

fn is_deal(negotiation: Negotiation?) -> Bool {
  negotiation is some(found) and found.latest.kind is :accept | :confirm | :complete
}

fn is_final(negotiation: Negotiation?) -> Bool { negotiation?.latest.kind == :complete }

// ## What the rules about editions add up to

// A listing as a change left it, and the day of that change.
pub spec data Version { listing: Listing, saved_on: Date }

spec fn lapses_offers(history: [Version]) -> Bool {
  every i in 1..history.size {
    outdates_old_offers(history[i].saved_on, history[i - 1].listing, history[i].listing)
  }
}

// Each version describes the first one's car, and was replaced by its last safe day. It's for sale,
// or else it and all those before it are taking backups under the first one's deal.
spec fn stayed_on_board(history: [Version]) -> Bool {
  every i, version in history {
    is_under_first_deal = version.listing.backups is :on
      and version.listing.status is :promised(_)
      and (i == 0 or version.listing.status == history[i - 1].listing.status)
    (version.listing.status is :for_sale or is_under_first_deal)
      and describes_same_car(history[0].listing.advert, version.listing.advert)
      and (i == 0 or version.saved_on <= history[i - 1].listing.advert.departure.last_safe_day)
  }
}

// `history` runs from the listing that a proposal was made on to the one that it's accepted on. The
// `require` lines after the first are the store's rules.
pub proof fn no_stale_offer_is_accepted(
  history: [Version],
  made: Negotiation,
  accepted: Negotiation,
) {
  require history.size > 0, made.latest.kind is :propose, accepted.latest.kind is :accept
  require proposes_on_present_edition(history[0].listing, made)
  require lapses_offers(history)
  require accepts_only_newest(history[history.size - 1].listing, made, accepted)
  require accepts_only_for_sale(history[history.size - 1].listing, accepted)

  claim stayed_on_board(history) and history[history.size - 1].listing.status is :for_sale

  // An offer that was made before a deal is never accepted after it.
  claim if history[0].listing.status is :for_sale {
    every version in history { version.listing.status is :for_sale }
  }

  editions_never_return(history)
}

proof fn editions_never_return(history: [Version]) {
  require history.size > 0, takes_offers(history[0].listing), lapses_offers(history)

  spec (first, last) = (history[0].listing, history[history.size - 1].listing)
  claim last.edition > first.edition or (last.edition == first.edition and stayed_on_board(history))
  claim if last.edition == first.edition and first.status is :for_sale {
    every version in history { version.listing.status is :for_sale }
  }

  if history.size > 1 { editions_never_return(history[..history.size - 1]) }
}

// ## What the rules about revisions add up to

// `history` runs from the listing that an offer was made on to the present one. The `require` lines
// after the first are the store's rules, by which removing a photo makes `is_revised` true.
pub proof fn no_change_goes_untold(history: [Listing], made: Negotiation) {
  require history.size > 0, made.latest.kind is :propose
  require proposes_on_present_revision(history[0], made)
  require every i in 1..history.size { outdates_old_screens(history[i - 1], history[i]) }

  spec present = history[history.size - 1]
  claim present.revision >= history[0].revision
  claim present.is_revised_since(made.latest) or every i in 1..history.size {
    describes_same_car(history[0].advert, history[i].advert)
      and not is_revised(history[i - 1], history[i])
  }

  if history.size > 1 { no_change_goes_untold(history[..history.size - 1], made) }
}

// ## What the rules about accounts add up to

// `history` runs from the two accounts when a proposal was made to when it's accepted. The
// `require` lines after the first are the store's rules.
pub proof fn no_offer_outlives_a_disabling(
  history: [Parties],
  before: Negotiation?,
  made: Negotiation,
  accepted: Negotiation,
) {
  require history.size > 0, made.latest.kind is :propose, accepted.latest.kind is :accept
  require trades_while_enabled(history[0], before, made)
  require counts_each_disabling(history)
  require trades_while_enabled(history[history.size - 1], made, accepted)

  claim every parties in history { neither_is_disabled(parties) }

  counts_never_return(history)
}

spec fn counts_each_disabling(history: [Parties]) -> Bool {
  every i in 1..history.size {
    counts_disabling(history[i - 1].seller, history[i].seller)
      and counts_disabling(history[i - 1].buyer, history[i].buyer)
  }
}

proof fn counts_never_return(history: [Parties]) {
  require history.size > 0, neither_is_disabled(history[0]), counts_each_disabling(history)

  spec (first, last) = (history[0].times_disabled(), history[history.size - 1].times_disabled())
  claim last.0 >= first.0 and last.1 >= first.1
  claim if last == first {
    every parties in history { neither_is_disabled(parties) }
  }

  if history.size > 1 { counts_never_return(history[..history.size - 1]) }
}
