// A seller's offers, in the order of what they'd keep.
import time { Date }
import server/backend { Now, User }
import ../share/calendar { dubai_date }
import ../share/pricing { Departure }
import ./access
import ./bargaining { is_on_table, stands }
import ./negotiations { summarize, Summary }
import ./state { State }

// `others` have neither a deal nor a live offer, though a counteroffer may be open. The most recent
// comes first.
pub data Offers { deal: Summary? = none, ranked: List<Summary> = [], others: List<Summary> = [] }

export query for_car(user: User, db: State, now: Now, car_id: Text) -> Offers {
  claim succeeds and is_ranking(result.ranked, db, user.id, car_id, dubai_date(now))

  // A seller is never told to prefer a handover that would be refused.
  claim succeeds and every it in result.ranked {
    dubai_date(now) <= it.offer.handover <= it.advert.departure.last_safe_day
  }

  offers_on(db, user, car_id, dubai_date(now))
}

// Anyone but the car's seller gets no offers.
pub fn offers_on(db: State, user: User, car_id: Str, today: Date) -> Offers {
  claim is_ranking(result.ranked, db, user.id, car_id, today)

  all = access.seats_as_seller(db, user.id, car_id).map(seat => summarize(db, seat, today))
  prove every it in all { is_faithful(it, db, car_id, today) }
  prove all.all_distinct(it => it.position.buyer_id)
  departure = all.first()?.advert.departure else return Offers {}
  ranked = rank(departure, all)
  prove db.listings.row(car_id) is some(listing)
    and listing.seller_id == user.id
    and identical(departure, listing.advert.departure)
  prove every it in ranked { it.is_offer_live and is_faithful(it, db, car_id, today) }
  prove every it in all {
    if it.is_offer_live {
      any kept in ranked { kept.position.buyer_id == it.position.buyer_id }
    }
  }

  others = all.filter(it => not it.is_offer_live and not it.stage.is_deal())
  Offers {
    deal: all.first_where(it => it.stage.is_deal()),
    ranked,
    others: others.sorted_by(it => it.latest.at).reversed(),
  }
}

// This goes by what each buyer has offered, and not by the seller's counteroffer, which is only a
// hope. Of two that are worth the same, the earlier handover leaves more time for the paperwork.
fn rank(departure: Departure, all: [Summary]) -> List<Summary> {
  claim is_permutation(result, all.filter(it => it.is_offer_live))
  claim is_best_first(result, departure)
  claim if all.all_distinct(it => it.position.buyer_id) {
    result.all_distinct(it => it.position.buyer_id)
  }

  all
    .filter(it => it.is_offer_live)
    .sorted_by(it => (-departure.value_of(it.offer), it.offer.handover.day_number()))
}

// ## What the ranking has to be, in terms of the saved rows

// The seller gets each offer that's still on the table, once, and no other.
spec fn is_ranking(ranked: [Summary], db: State, user_id: Str, car_id: Str, today: Date) -> Bool {
  listing = db.listings.row(car_id) else return ranked.size == 0
  if listing.seller_id != user_id { return ranked.size == 0 }

  has_every_live_offer = every buyer_id: Text {
    if db.negotiation(car_id, buyer_id) is some(saved)
        and is_on_table(listing, db.parties(listing, buyer_id), saved, today) {
      any it in ranked { it.position.buyer_id == buyer_id }
    }
  }

  has_every_live_offer
    and (every it in ranked { it.is_offer_live and is_faithful(it, db, car_id, today) })
    and ranked.all_distinct(it => it.position.buyer_id)
    and is_best_first(ranked, listing.advert.departure)
}

// It has the listing's present figures and the buyer's latest offer, and says if that's live.
spec fn is_faithful(summary: Summary, db: State, car_id: Str, today: Date) -> Bool {
  listing = db.listings.row(car_id) else return false
  parties = db.parties(listing, summary.position.buyer_id)
  db.negotiation(car_id, summary.position.buyer_id) is some(saved)
    and identical(summary.advert, listing.advert)
    and summary.stage.is_open() == stands(listing, parties, saved.latest, today)
    and summary.is_offer_live == is_on_table(listing, parties, saved, today)
    and saved.is_buyers_latest(summary.offer)
}

spec fn is_best_first(ranked: [Summary], departure: Departure) -> Bool {
  every i in 1..ranked.size {
    (above, below) = (ranked[i - 1].offer, ranked[i].offer)
    departure.value_of(above) > departure.value_of(below)
      or (departure.value_of(above) == departure.value_of(below)
        and above.handover <= below.handover)
  }
}
