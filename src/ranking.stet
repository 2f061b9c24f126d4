// A seller's offers, in the order of what they'd keep.
import time { Date }
import server/backend { Now, User }
import ../share/calendar { dubai_date }
import ../share/pricing { Departure }
import ./access
import ./negotiations { summarize, Summary }
import ./state { State }

// `others` have neither a deal nor an open offer. The most recent comes first.
pub data Offers { deal: Summary? = none, ranked: List<Summary> = [], others: List<Summary> = [] }

export query for_car(user: User, db: State, now: Now, car_id: Text) -> Offers {
  offers_on(db, user, car_id, dubai_date(now))
}

// Anyone but the car's seller gets no offers.
pub fn offers_on(db: State, user: User, car_id: Str, today: Date) -> Offers {
  all = access.seats_as_seller(db, user, car_id).map(seat => summarize(db, seat, today))
  departure = all.first()?.advert.departure else return Offers {}
  others = all.filter(it => not it.stage.is_open() and not it.stage.is_deal())
  Offers {
    deal: all.first_where(it => it.stage.is_deal()),
    ranked: rank(departure, all),
    others: others.sorted_by(it => it.latest.at).reversed(),
  }
}

// This goes by what each buyer has offered, and not by the seller's counteroffer, which is only a
// hope. Of two that are worth the same, the earlier handover leaves more time for the paperwork.
fn rank(departure: Departure, all: [Summary]) -> List<Summary> {
  claim is_permutation(result, all.filter(it => it.stage.is_open()))
  claim every i in 1..result.size {
    departure.value_of(result[i - 1].offer) >= departure.value_of(result[i].offer)
  }

  all
    .filter(it => it.stage.is_open())
    .sorted_by(it => (-departure.value_of(it.offer), it.offer.handover.day_number()))
}
