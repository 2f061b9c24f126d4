// Messages within a negotiation, for arranging a viewing or the transfer.
import calls
import server/backend { Tx }
import server/private_rows { Private }
import ../share/moves { Message, MessageText, Move, MoveKind, Side }
import ./access { Seat }
import ./alerts
import ./allowance
import ./bargaining
import ./state { State }

const most_messages_a_day = 50

export mutation send(edit db: State, edit tx: Tx, car_id: Text, buyer_id: Text, text: MessageText) {
  seat = access.seat_to_write(db, tx, car_id, buyer_id)
  if not seat.parties.are_enabled() { fail calls.invalid(bargaining.other_is_disabled) }
  earlier = access.messages(db, seat)
  if earlier.count(it => it.by == seat.side and tx.now - it.at < 24h) >= most_messages_a_day {
    fail calls.invalid(
      "You've sent {most_messages_a_day} messages here in a day. Try again tomorrow."
    )
  }

  allowance.spend_message(edit db, tx)
  alerts.of_message(db, edit tx, seat)
  message = Message { by: seat.side, text, at: tx.now }
  db.messages.insert((car_id, buyer_id, earlier.size), Private(buyer_id, message))
}

table verb(kind: MoveKind, by: Side) -> Str {
  :propose              | :buyer  => "Offered"
  :propose              | :seller => "Countered with"
  :accept               | _       => "Accepted"
  :decline              | _       => "Declined"
  :withdraw             | _       => "Withdrew"
  :call_off             | _       => "Called off"
  :confirm or :complete | _       => "Confirmed the handover for"
}

fn describe(move: Move) -> Text { "{verb(move.kind, move.by)} {move.terms.text()}" }

pub data Entry { by: Side, at: Moment, text: Text, is_move: Bool }

// Every move and message, oldest first.
pub fn entries(db: State, seat: Seat) -> List<Entry> {
  made = seat.negotiation.moves()
    .map(it => Entry { by: it.by, at: it.at, text: describe(it), is_move: true })
  said = access.messages(db, seat)
    .map(it => Entry { by: it.by, at: it.at, text: it.text, is_move: false })
  (made + said).sorted_by(entry => entry.at)
}
