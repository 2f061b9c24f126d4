// The buttons that accept, decline or end something. Each asks first.
import calls
import widgets/dialog
import ../../share/moves { MoveKind }
import ../../share/pricing { aed }
import ../../src/negotiations { Summary }
import ../../src/ranking

table Decision | kind: MoveKind | label: Str                 | consequence: Str {
  accept       | :accept        | "Accept"                   | "The car comes off the board, and every other offer lapses."
  decline      | :decline       | "Decline"                  | "This ends the negotiation, unless it's restarted."
  withdraw     | :withdraw      | "Withdraw"                 | "This ends the negotiation, unless it's restarted."
  confirm      | :confirm       | "Confirm the handover"     | "It's final once you've both confirmed. Until then, either of you can call it off."
  complete     | :complete      | "Confirm the handover too" | "The deal can't be called off after this."
  call_off     | :call_off      | "Call off the deal"        | "The car goes back on sale."
}

pub view DecisionButtons(summary: Summary) {
  live deciding = calls.deciding_on(summary.position)
  live decisions = Decision.all.filter(decision => summary.choices.has(decision.kind))

  // A backup may be withdrawn while the seller is reading about it, and then they're asked again.
  fn ask(decision: Decision) -> Bool {
    var told = await consequence(decision, summary)
    loop {
      is_sure = await dialog.confirm(
        "{decision.label}?",
        detail: "{summary.latest.terms.text()}. {told}",
        accept: "Yes, {decision.label.lower_ascii()}",
        is_destructive: decision is :decline | :withdraw | :call_off,
      )

      if not is_sure { return false }
      now = await consequence(decision, summary)
      if now == told { return true }
      told = now
    }
  }

  <div class="row decisions" hidden={@decisions.is_empty()}>
    for decision in @decisions {
      <button
        class.primary={decision is :accept | :confirm | :complete}
        on.click={
          if await ask(decision) {
            await Server.negotiations.decide(@deciding.seen, decision.kind)
          }
        }
      >
        {decision.label}
      </button>
    }
  </div>
}

fn consequence(decision: Decision, summary: Summary) -> Text {
  if decision is not :call_off { return decision.consequence }
  car: Str = if summary.is_taken_down {
    "The car stays off the board."
  } else {
    decision.consequence
  }

  if summary.side is :buyer { return car }
  offers = await Server.ranking.for_car(summary.position.car_id)
  best = offers.ranked.first() else return "{car} You have no backup offer."
  "{car} Your best backup would leave you {aed(best.advert.departure.value_of(best.offer))}."
}
