// Taking backup offers on a promised car. The offers themselves are in negotiations.stet.
import calls
import server/backend { Tx }
import ../share/calendar { dubai_date }
import ./access
import ./alerts
import ./bargaining
import ./lapses
import ./state { State }

const not_promised = "The car isn't promised to anyone."

export mutation turn_on(edit db: State, edit tx: Tx, car_id: Text) {
  listing = access.own_listing(db, tx.user_id, car_id)
  :promised(buyer_id) = listing.status else fail calls.invalid(not_promised)
  deal = access.seat_to_write(db, tx, car_id, buyer_id).negotiation.latest
  refusal = bargaining.backups_refusal(listing, deal, dubai_date(tx.now))
  if refusal is some(reason) { fail calls.invalid(reason) }
  if listing.backups is :on { return }
  if listing.backups is :unused { alerts.of_backups(db, edit tx, car_id, :invited) }
  db.listings.put(car_id, listing.with_backups(:on))
}

// `warned_of` is how many offers the seller was told would lapse.
export mutation turn_off(edit db: State, edit tx: Tx, car_id: Text, warned_of: Int = 0) {
  listing = access.own_listing(db, tx.user_id, car_id)
  if listing.status is not :promised(_) { fail calls.invalid(not_promised) }
  if listing.backups is not :on { return }
  lapses.check_warned(db, tx, car_id, warned_of)
  alerts.of_backups(db, edit tx, car_id, :lapsed)
  db.listings.put(car_id, listing.with_backups(:off))
}
