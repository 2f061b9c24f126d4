// Warning a seller of the offers that a change to their listing would lapse.
import calls
import time { Date }
import server/backend { Now, Tx, User }
import ../share/calendar { dubai_date }
import ../share/moves { lapse_warning }
import ./access
import ./bargaining
import ./state { State }

// Anyone but the car's seller gets 0.
export query count(user: User, db: State, now: Now, car_id: Text) -> Int {
  at_stake(db, user.id, car_id, dubai_date(now))
}

// A proposal that's too late counts, since it could otherwise stand again.
pub fn at_stake(db: State, user_id: Str, car_id: Str, today: Date) -> Int {
  access.seats_as_seller(db, user_id, car_id).count(seat => {
    stage = bargaining.stage(seat.listing, seat.parties, seat.negotiation.latest, today)
    stage.is_open() or stage is :too_late
  })
}

// An offer may have come while the seller was reading the warning.
pub fn check_warned(db: State, tx: Tx, car_id: Str, warned_of: Int) {
  lapsing = at_stake(db, tx.user_id, car_id, dubai_date(tx.now))
  if lapsing > warned_of {
    fail calls.invalid(
      "An offer has just come in, so nothing was changed. {lapse_warning(lapsing)} if you try again."
    )
  }
}
