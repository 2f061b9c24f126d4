// Where a negotiation stands, in words for the person who's looking at it.
import ../../share/moves { Stage }
import ../../src/negotiations { Summary }

table badge(stage: Stage, moved_last: Bool, is_backup: Bool) -> (Literal, Literal) {
  :offered               | _     | true => ("Backup offer", "primary")
  :countered             | false | true => ("Backup counteroffer", "primary")
  :offered or :countered | false | _    => ("Your turn", "warning")
  :offered               | true  | _    => ("Offer sent", "primary")
  :countered             | true  | _    => ("You countered", "primary")
  :expired               | _     | _    => ("Day passed", "")
  :too_late              | _     | _    => ("Too late", "")
  :outdated or :voided   | _     | _    => ("Lapsed", "")
  :ended                 | _     | _    => ("Ended", "")
  :agreed                | _     | _    => ("Agreed", "success")
  :overdue               | _     | _    => ("Overdue", "danger")
  :confirmed             | false | _    => ("Your turn", "warning")
  :confirmed             | true  | _    => ("You confirmed", "success")
  :completed             | _     | _    => ("Handed over", "success")
  :sold                  | _     | _    => ("Sold to another", "")
  :disabled              | _     | _    => ("Account disabled", "")
  :off_board             | _     | _    => ("Off the board", "")
}

pub view StageBadge(summary: Summary) {
  (text, tone) = badge(
    summary.stage,
    moved_last: summary.latest.by == summary.side,
    is_backup: summary.takes_backups,
  )

  <span class="badge stage {tone}">{text}</span>
}

pub fn explain(summary: Summary) -> Text {
  news = if summary.is_other_disabled { "{summary.other_name}'s account is disabled. " } else { "" }
  "{news}{explain_stage(summary)}{explain_backups(summary)}"
}

fn explain_backups(summary: Summary) -> Text {
  if summary.is_taken_down { return " Staff have taken the listing down." }
  if not summary.takes_backups { return "" }
  if summary.stage.is_open() {
    return " It's a backup, which can be accepted if the deal falls through."
  }

  if not summary.stage.is_deal() { return "" }
  who = if summary.side is :seller { "You're" } else { "{summary.other_name} is" }
  " {who} taking backup offers, which can't be accepted unless this deal is called off."
}

fn explain_stage(summary: Summary) -> Text {
  other = summary.other_name
  moved_last = summary.latest.by == summary.side
  match summary.stage {
    :offered | :countered if moved_last and summary.takes_backups => "You've sent this to {other}."
    :offered | :countered if moved_last => "Waiting for {other} to answer."
    :offered => "{other} has made you this offer."
    :countered if summary.has_listing_changed =>
      "{other} has countered. The listing has changed since your offer, so read it again first."
    :countered => "{other} has made you this counteroffer."
    :expired => "That day has passed, so this can't be accepted."
    :too_late => "The last safe day has moved to before this handover, so it can't be accepted. It's too late for now, but can stand again if the last safe day moves back."
    :outdated =>
      "The car's details changed or it left the board after this was sent, so it has lapsed."
    :voided => "Your account or {other}'s was disabled after this was sent, so it has lapsed."
    :ended => "{if moved_last { "You" } else { other }} ended this negotiation."
    :agreed if summary.is_other_disabled =>
      "The deal stays unless you call it off. You both have still to confirm the handover."
    :agreed => "It's a deal. Arrange the inspection, the payment and the transfer with {other}. You both have still to confirm the handover, on or after its day."
    :overdue => "The handover's day has passed, and neither of you has confirmed it. Confirm it if it took place, or else arrange it or call off the deal."
    :confirmed if moved_last => "Waiting for {other} to confirm the handover."
    :confirmed => "Waiting for you to confirm the handover, as {other} has."
    :completed => "The car has been handed over."
    :sold if summary.latest.kind is :propose =>
      "This has lapsed, and the car is promised to another buyer."
    :sold => "The car has been promised to another buyer."
    :off_board => "The car is no longer on the board."
    :disabled => "Any offer here has lapsed, and you can't send another."
  }
}

pub fn address_of(summary: Summary) -> Href {
  "/cars/{summary.position.car_id}/offers/{summary.position.buyer_id}"
}
