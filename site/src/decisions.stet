// The buttons that accept, decline or end something. Each asks first.
import calls
import widgets/dialog
import ../../share/moves { MoveKind }
import ../../src/negotiations { Summary }

table Decision | kind: MoveKind | label: Str                 | consequence: Str {
  accept       | :accept        | "Accept"                   | "The car comes off the board, and every other offer lapses."
  decline      | :decline       | "Decline"                  | "This ends the negotiation, unless it's restarted."
  withdraw     | :withdraw      | "Withdraw"                 | "This ends the negotiation, unless it's restarted."
  confirm      | :confirm       | "Confirm the handover"     | "It's final once you've both confirmed. Until then, either of you can call it off."
  complete     | :complete      | "Confirm the handover too" | "The deal can't be called off after this."
  call_off     | :call_off      | "Call off the deal"        | "The car goes back on sale."
}

pub view DecisionButtons(summary: Summary) {
  live deciding = calls.deciding_on(summary.position)
  live decisions = Decision.all.filter(decision => summary.choices.has(decision.kind))

  fn ask(decision: Decision) -> Bool {
    await dialog.confirm(
      "{decision.label}?",
      detail: "{summary.latest.terms.text()}. {decision.consequence}",
      accept: "Yes, {decision.label.lower_ascii()}",
      is_destructive: decision is :decline | :withdraw | :call_off,
    )
  }

  <div class="row decisions" hidden={@decisions.is_empty()}>
    for decision in @decisions {
      <button
        class.primary={decision is :accept | :confirm | :complete}
        on.click={
          if await ask(decision) {
            await Server.negotiations.decide(@deciding.seen, decision.kind)
          }
        }
      >
        {decision.label}
      </button>
    }
  </div>
}
