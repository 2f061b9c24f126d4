// Which moves each side may make. These are pure functions, and the page is sent their answers, so
// it only offers what the server would allow.
import time { Date }
import ../share/calendar { day_text }
import ../share/moves { Move, MoveKind, Side, Stage }
import ./state { Listing, Negotiation, Parties }

// Whether the latest move is a proposal that can still be accepted, or could be but for a deal.
pub spec fn stands(listing: Listing, parties: Parties, latest: Move, today: Date) -> Bool {
  latest.kind is :propose
    and (listing.status is :for_sale or (listing.status is :promised(_) and listing.backups is :on))
    and latest.edition == listing.edition
    and not parties.seller.is_disabled
    and not parties.buyer.is_disabled
    and latest.times_disabled == (parties.seller.times_disabled, parties.buyer.times_disabled)
    and today <= latest.terms.handover <= listing.advert.departure.last_safe_day
}

// Whether the newest proposal stands, and so would the buyer's offer, had it not been countered.
pub spec fn is_on_table(
  listing: Listing,
  parties: Parties,
  negotiation: Negotiation,
  today: Date,
) -> Bool {
  spec made = negotiation.earlier + [negotiation.latest]
  stands(listing, parties, negotiation.latest, today) and any i in 0..made.size {
    made[i].by is :buyer
      and stands(listing, parties, made[i], today)
      and every later in i + 1..made.size {
        made[later].kind is :propose and made[later].by is :seller
      }
  }
}

// The store's rules would all hold if a call-off lapsed every backup. `proposal` is another
// buyer's.
pub proof fn call_off_frees_backups(
  listing: Listing,
  parties: Parties,
  proposal: Move,
  today: Date,
) {
  require listing.status is :promised(_), proposal.edition <= listing.edition

  claim if listing.called_off(parties.seller, today) returns freed {
    if stands(listing, parties, proposal, today) {
      stands(freed, parties, proposal, today) and freed.status is :for_sale
    } else {
      not stands(freed, parties, proposal, today)
    }
  }
}

pub fn stage(listing: Listing, parties: Parties, latest: Move, today: Date) -> Stage {
  if latest.kind is :accept {
    return if latest.terms.handover < today { :overdue } else { :agreed }
  }

  if latest.kind is :confirm { return :confirmed }
  if latest.kind is :complete { return :completed }
  if listing.status is :promised(_) and not listing.takes_backups(parties.seller, today) {
    return :sold
  }

  if not parties.are_enabled() { return :disabled }
  if not listing.is_on_board(parties.seller, today) { return :off_board }
  if latest.kind is not :propose { return :ended }
  if latest.edition != listing.edition { return :outdated }
  if latest.times_disabled != parties.times_disabled() { return :voided }
  if latest.terms.handover < today { return :expired }
  if latest.terms.handover > listing.advert.departure.last_safe_day { return :too_late }
  if latest.by is :buyer { :offered } else { :countered }
}

// A counteroffer keeps the buyer's offer in the ranking, but doesn't bring back one that's over.
pub fn has_live_offer(
  listing: Listing,
  parties: Parties,
  negotiation: Negotiation,
  today: Date,
) -> Bool {
  claim result == is_on_table(listing, parties, negotiation, today)

  before_counters = negotiation.moves()
      .last_where(move => move.kind is not :propose or move.by is :buyer)
    else panic("a negotiation begins with an offer")
  stage(listing, parties, before_counters, today) is :offered
    and stage(listing, parties, negotiation.latest, today).is_open()
}

// Returns why `side` may not follow the latest move with one of this kind, or none if they may.
pub fn refusal(
  listing: Listing,
  parties: Parties,
  latest: Move,
  side: Side,
  kind: MoveKind,
  today: Date,
) -> Str? {
  // The store's rules would all hold if nothing could be accepted, so this says exactly what can.
  claim if kind is :accept {
    (result is none)
      == (stands(listing, parties, latest, today)
        and latest.by != side
        and listing.status is :for_sale)
  }

  // Until it's final, either side can call off a deal or, from its day, confirm it once. They can
  // do nothing else.
  claim if kind is :call_off | :confirm | :complete
      or latest.kind is :accept | :confirm | :complete {
    (result is none) == match (latest.kind, kind) {
      (:accept | :confirm, :call_off) => true
      (:accept, :confirm) => latest.terms.handover <= today
      (:confirm, :complete) => latest.terms.handover <= today and latest.by != side
      else => false
    }
  }

  is_confirming = kind is :confirm | :complete and latest.kind is :accept | :confirm
  if is_confirming and today < latest.terms.handover {
    return "The day of the handover hasn't come yet."
  }

  current = stage(listing, parties, latest, today)
  if kind is :accept and current.is_open() and listing.status is :promised(_) {
    return "A backup can't be accepted unless the deal is called off."
  }

  turn_refusal(kind, current, side, moved_last: latest.by == side)
}

// Returns why a promised car's seller may not turn backups on, or none if they may. `latest` is the
// deal's.
pub fn backups_refusal(listing: Listing, latest: Move, today: Date) -> Str? {
  if latest.kind is :complete { return handed_over }
  if listing.backups is :barred { return taken_down }
  if today > listing.advert.departure.last_safe_day { return "The last safe day has passed." }
  none
}

pub const taken_down = "Staff have taken this listing down."
pub const handed_over = "The car has already been handed over."

pub const other_is_disabled = "Their account is disabled."

// The first row that matches wins.
table turn_refusal(kind: MoveKind, current: Stage, side: Side, moved_last: Bool) -> Str? {
  _                                  | :sold                             | _       | _     => "The car has been promised to another buyer."
  _                                  | :off_board                        | _       | _     => "The car is no longer on the board."
  _                                  | :disabled                         | _       | _     => other_is_disabled
  _                                  | :completed                        | _       | _     => handed_over
  :call_off                          | :agreed or :overdue or :confirmed | _       | _     => none
  :confirm                           | :agreed or :overdue               | _       | _     => none
  :complete                          | :agreed or :overdue               | _       | _     => "You both have to confirm the handover."
  :confirm or :complete              | :confirmed                        | _       | true  => "You've already confirmed the handover."
  :confirm                           | :confirmed                        | _       | false => "They've confirmed the handover, so yours would be final."
  :complete                          | :confirmed                        | _       | false => none
  _                                  | :agreed or :overdue or :confirmed | _       | _     => "You've already agreed on a deal."
  :call_off or :confirm or :complete | _                                 | _       | _     => "You don't have a deal."
  :propose                           | :ended                            | :seller | false => "The buyer ended this, so only they can restart it."
  :propose                           | _                                 | _       | _     => none
  _                                  | :ended                            | _       | _     => "That offer is no longer open."
  _                                  | :expired                          | _       | _     => "That offer's handover day has passed."
  :withdraw                          | :too_late                         | _       | true  => none  // It may yet stand again.
  _                                  | :too_late                         | _       | _     => "That handover is now after the last safe day."
  _                                  | :outdated                         | _       | _     => "The listing has changed since that offer."
  _                                  | :voided                           | _       | _     => "That offer lapsed when an account was disabled."
  :accept or :decline                | _                                 | _       | true  => "You can't answer your own offer."
  :withdraw                          | _                                 | _       | false => "You can only withdraw your own offer."
  _                                  | _                                 | _       | _     => none
}

// Returns why that day can't be proposed for the handover, or none if it can.
pub fn handover_refusal(handover: Date, today: Date, last_safe_day: Date) -> Text? {
  claim (result is none) == (today <= handover <= last_safe_day)

  if handover < today { return "That day has already passed." }
  if handover > last_safe_day {
    return "That's too late for the paperwork. The last safe day is {day_text(last_safe_day)}."
  }

  none
}
