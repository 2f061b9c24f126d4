// What each of the store's rules asks of one row. A row is none before it's added, and after it's
// removed. These deliberately share no code with bargaining.stet, which they're a check on.
part of state

// ## Listings

// All that a buyer can do to a listing is begin or end their own deal, and all that staff can do is
// take it down, which is final.
fn may_change_listing(user_id: Str, rank: Int, before: Listing?, after: Listing?) -> Bool {
  now = after else return false
  was = before else return now.seller_id == user_id
  if now.seller_id != was.seller_id or was.status is :taken_down { return false }
  is_own_deal = was.status == :promised(user_id) or now.status == :promised(user_id)
  is_takedown = rank >= Role.staff.rank() and now.status is :taken_down
  was.seller_id == user_id or ((is_own_deal or is_takedown) and now.advert == was.advert)
}

fn keeps_promised_advert(before: Listing?, after: Listing?) -> Bool {
  before?.status is not some(:promised(_)) or before?.advert == after?.advert
}

fn outdates_old_offers(today: Date, before: Listing?, after: Listing?) -> Bool {
  (some(was), some(now)) = (before, after) else return true
  is_same_sale = now.advert.car == was.advert.car
    and now.status == was.status
    and today <= was.advert.departure.last_safe_day
  now.edition > was.edition or (is_same_sale and now.edition == was.edition)
}

// ## Negotiations
// `listing` is the car's, as it was before the change.

fn is_own_side(user_id: Str, buyer_id: Str, listing: Listing?, side: Side?) -> Bool {
  seller_id = listing?.seller_id else return false
  if buyer_id == seller_id { return false }
  (side == :buyer and user_id == buyer_id) or (side == :seller and user_id == seller_id)
}

fn adds_one_move(before: Negotiation?, after: Negotiation?) -> Bool {
  now = after else return false
  match before {
    some(was) => now.earlier == was.earlier + [was.latest]
    none => now.earlier.is_empty() and now.latest.kind is :propose and now.latest.by is :buyer
  }
}

fn hands_over_in_time(today: Date, listing: Listing?, after: Negotiation?) -> Bool {
  move = after?.latest else return true
  if move.kind is not (:propose | :accept) { return true }
  listing is some(car) and today <= move.terms.handover <= car.advert.departure.last_safe_day
}

fn accepts_only_newest(listing: Listing?, before: Negotiation?, after: Negotiation?) -> Bool {
  move = after?.latest else return true
  if move.kind is not :accept { return true }
  newest = before?.latest else return false
  newest.kind is :propose
    and newest.by != move.by
    and newest.terms == move.terms
    and newest.edition == listing?.edition
}

fn is_deal(negotiation: Negotiation?) -> Bool {
  negotiation is some(found) and found.latest.kind is :accept | :complete
}
