// A negotiation is a series of moves between one buyer and a car's seller.
import bytes { Bytes }
import json { Json }
import time { Date }
import ./pricing { Departure, Terms }

pub type Side = buyer | seller

// A buyer's proposal is an offer, and a seller's is a counteroffer. A deal begins with `accept`,
// and can be called off until it's complete. The first side to confirm the handover makes a
// `confirm`, and the second a `complete`. An earlier release saved a seller's `complete` alone.
pub type MoveKind = propose | accept | decline | withdraw | call_off | confirm | complete

// `terms` are those that the move proposes or answers. `edition` and `revision` are the listing's
// at the time, though earlier releases saved no revision. `times_disabled` is how often the seller
// and the buyer had been by then, which no page is sent.
pub data Move {
  kind: MoveKind,
  by: Side,
  terms: Terms,
  at: Moment,
  edition: Int,
  times_disabled: (Int, Int) = (0, 0),
  revision: Int? = none,
}

pub Move is Bytes
pub Move is Json { skip times_disabled }

pub type MessageText = Text
  where not it.is_blank() and it.char_count() <= 1_000, "Write a message of up to 1,000 characters."

pub data Message { by: Side, text: MessageText, at: Moment }

// Where a negotiation stands. This is never saved, since the date alone can change it.
pub type Stage =
  | offered    // The buyer's offer can be accepted.
  | countered  // The seller's counteroffer can be accepted.
  | expired    // Its handover day has passed.
  | too_late   // The seller has moved the last safe day to before its handover.
  | outdated   // The car has been changed, or has been off the board, since it was made.
  | voided     // Either account has been disabled since it was made, and is enabled again.
  | ended      // It was declined or withdrawn, or the deal was called off.
  | agreed
  | overdue    // The deal's day has passed, and neither side has confirmed the handover.
  | confirmed  // One side has confirmed the handover.
  | completed
  | sold  // The car is promised to another buyer.
  | off_board
  | disabled  // The other side's account is.

pub fn Stage.is_open(self) -> Bool { self is :offered | :countered }

pub fn Stage.is_deal(self) -> Bool { self is :agreed | :overdue | :confirmed | :completed }

// A counteroffer keeps the offer's day or moves it later, as far as the calendar still allows.
pub fn first_day_to_counter(offer: Terms, departure: Departure, today: Date) -> Date {
  max(today, min(offer.handover, departure.last_safe_day))
}

pub fn lapse_warning(count: Int) -> Text { "{count.with_noun("offer", "offers")} will lapse" }
