// Where a negotiation stands, in words for the person who's looking at it.
import ../../share/moves { Stage }
import ../../src/negotiations { Summary }

table badge(stage: Stage, moved_last: Bool) -> (Literal, Literal) {
  :offered or :countered | false => ("Your turn", "warning")
  :offered               | true  => ("Offer sent", "primary")
  :countered             | true  => ("You countered", "primary")
  :expired               | _     => ("Day passed", "")
  :too_late              | _     => ("Too late", "")
  :outdated or :voided   | _     => ("Lapsed", "")
  :ended                 | _     => ("Ended", "")
  :agreed                | _     => ("Agreed", "success")
  :overdue | _ => ("Overdue", "danger")
  :confirmed             | false => ("Your turn", "warning")
  :confirmed             | true  => ("You confirmed", "success")
  :completed             | _     => ("Handed over", "success")
  :sold                  | _     => ("Sold to another", "")
  :disabled              | _     => ("Account disabled", "")
  :off_board             | _     => ("Off the board", "")
}

pub view StageBadge(summary: Summary) {
  (text, tone) = badge(summary.stage, moved_last: summary.latest.by == summary.side)

  <span class="badge stage {tone}">{text}</span>
}

pub fn explain(summary: Summary) -> Text {
  news = if summary.is_other_disabled { "{summary.other_name}'s account is disabled. " } else { "" }
  "{news}{explain_stage(summary)}"
}

fn explain_stage(summary: Summary) -> Text {
  other = summary.other_name
  moved_last = summary.latest.by == summary.side
  match summary.stage {
    :offered | :countered if moved_last => "Waiting for {other} to answer."
    :offered => "{other} has made you this offer."
    :countered if summary.has_listing_changed =>
      "{other} has countered. The listing has changed since your offer, so read it again first."
    :countered => "{other} has made you this counteroffer."
    :expired => "That day has passed, so this can't be accepted."
    :too_late => "The last safe day has moved to before this handover, so it can't be accepted."
    :outdated =>
      "The car's details changed or it left the board after this was sent, so it has lapsed."
    :voided => "Your account or {other}'s was disabled after this was sent, so it has lapsed."
    :ended => "{if moved_last { "You" } else { other }} ended this negotiation."
    :agreed if summary.is_other_disabled =>
      "The deal stays unless you call it off. You both have still to confirm the handover."
    :agreed => "It's a deal. Arrange the inspection, the payment and the transfer with {other}. You both have still to confirm the handover, on or after its day."
    :overdue => "The handover's day has passed, and neither of you has confirmed it. Confirm it if it took place, or else arrange it or call off the deal."
    :confirmed if moved_last => "Waiting for {other} to confirm the handover."
    :confirmed => "Waiting for you to confirm the handover, as {other} has."
    :completed => "The car has been handed over."
    :sold => "The car has been promised to another buyer."
    :off_board => "The car is no longer on the board."
    :disabled => "Any offer here has lapsed, and you can't send another."
  }
}

pub fn address_of(summary: Summary) -> Href {
  "/cars/{summary.position.car_id}/offers/{summary.position.buyer_id}"
}
