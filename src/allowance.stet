// How much one account may send in any 24 hours, over all cars together.
import calls
import server/backend { Tx }
import server/private_rows { Private }
import ./access
import ./state { State }

const most_offers = 100
const most_messages = 300

// A counteroffer counts as an offer. A refusal undoes the whole mutation, including its mail.
pub fn spend_offer(edit db: State, tx: Tx) {
  var sent = access.own_sends(db, tx)
  sent.offers = with_another(sent.offers, tx.now, most_offers, "offers and counteroffers")
  db.sends.put(tx.user_id, Private(tx.user_id, sent))
}

pub fn spend_message(edit db: State, tx: Tx) {
  var sent = access.own_sends(db, tx)
  sent.messages = with_another(sent.messages, tx.now, most_messages, "messages")
  db.sends.put(tx.user_id, Private(tx.user_id, sent))
}

fn with_another(times: [Moment], now: Moment, most: Int, what: Str) -> List<Moment> {
  recent = times.filter(at => now - at < 24h)
  if recent.size >= most {
    fail calls.invalid("One account can send up to {most} {what} in 24 hours. Try again later.")
  }

  recent + [now]
}
