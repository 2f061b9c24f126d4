// One negotiation, which only its buyer and the seller can open.
import calls { Seen }
import ../../share/pricing { Terms, aed }
import ../../src/negotiations { Position, Summary }
import ../../src/ranking
import ./car_screen { DepartureStrip }
import ./conversation { Conversation }
import ./counter_form { CounterForm }
import ./decisions { DecisionButtons }
import ./layout { Shell }
import ./offer_form { OfferForm }
import ./stages { StageBadge, explain }
import ./worth { Breakdown, DriveBar, DriveLegend }

view NegotiationScreen(
  car_id: Text,
  buyer_id: Text,
) at "/cars/{car_id}/offers/{buyer_id}" in Shell {
  live thread = await Server.negotiations.thread(car_id, buyer_id)
  live offers = await Server.ranking.for_car(car_id)
  live summary = @thread.summary
  live title =
    "{if @summary.side is :buyer { "Buying from" } else { "Selling to" }} {@summary.other_name}"

  <title>{@title}</title>
  <hgroup>
    <h1>{@title}</h1>
    <p>
      <a href="/cars/{car_id}">{@summary.advert.car.title()}</a>
      " · Only the two of you can see this."
    </p>
  </hgroup>
  <DepartureStrip advert={@summary.advert} today={@summary.today}/>
  <div class="with-aside">
    <div class="stack">
      <Standing summary={@summary}/>
      if @summary.choices.has(:propose) {
        <Proposal summary={@summary} best={@offers.ranked.first()}/>
      }
    </div>
    <Conversation thread={@thread}/>
  </div>
}

view Standing(summary: Summary) {
  live terms = summary.latest.terms
  live departure = summary.advert.departure

  <div class="card stack standing">
    <div class="row spread">
      <h2 class="terms">{@terms.text()}</h2>
      <StageBadge summary={summary}/>
    </div>
    <p role="status">{explain(summary)}</p>
    if summary.stage.is_open() or summary.stage is :agreed | :overdue | :confirmed {
      <div class="stack tight">
        <DriveBar departure={@departure} handover={@terms.handover} today={summary.today}/>
        <DriveLegend/>
      </div>
    }
    if summary.stage.is_open() or summary.stage.is_deal() {
      <Breakdown departure={@departure} terms={@terms} reader={summary.side}/>
    }
    <DecisionButtons summary={summary}/>
  </div>
}

// What someone has entered and not sent, and where the negotiation stood then. `terms` is none if a
// field was blank or didn't read.
data Unsent { position: Position, terms: Terms? }

// By the ids of the car and the buyer. It's kept here since a move may come while there's no form.
var unsent = Map<(Text, Text), Unsent>()

const not_sent =
  "That wasn't saved, because this has changed since you opened it. Please check it and try again."

// Each form starts afresh after a move, from the terms that are then on the table.
view Proposal(summary: Summary, best: Summary?) {
  live position = summary.position
  live id = (@position.car_id, @position.buyer_id)
  live replaced = if @unsent.get(@id) is some(entry)
      and entry.position.move_count != @position.move_count {
    some(copy entry)
  } else {
    none
  }

  // Where they think that it stands. The first press after any other change is stopped, which
  // calls.deciding_on wouldn't do for one that came with the answer to a save, such as a message.
  var known = @replaced?.position else @position
  var was_stopped = false

  task catch_up {
    restart on @position, @was_stopped

    one_move_on = Position { ..@known, move_count: @known.move_count + 1, terms: @position.terms }
    is_own_move = @position == one_move_on and summary.latest.by == summary.side
    if @was_stopped or (is_own_move and @replaced is none) { @known = @position }
    @was_stopped = false
  }

  fn enter(terms: Terms?) { @unsent[@id] = Unsent { position: @position, terms } }

  fn send(terms: Terms) {
    was_entered = @unsent.swap_remove(@id)
    {
      // allow(unchecked-edit): no refresh changes `known`.
      seen = Seen.of(@known)
      seen.check_unchanged(@position, message: not_sent)
      await Server.negotiations.propose(seen, terms)
    } catch refusal {
      if was_entered is some(entry) { @unsent[@id] = entry }
      @was_stopped = refusal.code == "changed_elsewhere"
      fail refusal
    }
  }

  <div class="card stack">
    if summary.side is :seller {
      <hgroup>
        if summary.offer.handover < summary.advert.departure.last_safe_day {
          <h2>"Drive it longer"</h2>
          <p>"Counter with a later day. The rental that you save can come off the price."</p>
        } else {
          <h2>"Make a counteroffer"</h2>
          <p>"The handover can't be any later, but you can ask for another price."</p>
        }
      </hgroup>
      <CounterForm
        key={summary.position.move_count}
        summary={summary}
        best={best}
        on.enter={enter(value)}
        on.send={await send(value)}
      />
    } else {
      <hgroup>
        <h2>"Make a new offer"</h2>
        <p>"It replaces the one above."</p>
      </hgroup>
      if summary.has_listing_changed {
        <p class="alert warning">
          <span>
            "The listing has changed since your last offer. "
            <a href="/cars/{@position.car_id}">"Read it again"</a>" before you make another."
          </span>
        </p>
      }
      <OfferForm
        key={summary.position.move_count}
        departure={summary.advert.departure}
        today={summary.today}
        start={summary.latest.terms}
        is_backup={summary.position.showing.is_backup}
        on.enter={enter(value)}
        on.send={await send(value)}
      />
    }
    if @replaced is some(entry) {
      <p class="alert warning" role="alert">
        "The negotiation has moved on, so this form has started again."
        if entry.terms is some(terms) { " You had entered {terms.text()}." }
      </p>
    }
  </div>
}
