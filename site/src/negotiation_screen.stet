// One negotiation, which only its buyer and the seller can open.
import calls
import ../../share/pricing { aed }
import ../../src/negotiations { Summary }
import ../../src/ranking
import ./car_screen { DepartureStrip }
import ./conversation { Conversation }
import ./counter_form { CounterForm }
import ./decisions { DecisionButtons }
import ./layout { Shell }
import ./offer_form { OfferForm }
import ./stages { StageBadge, explain }
import ./worth { Breakdown, DriveBar, DriveLegend }

view NegotiationScreen(
  car_id: Text,
  buyer_id: Text,
) at "/cars/{car_id}/offers/{buyer_id}" in Shell {
  live thread = await Server.negotiations.thread(car_id, buyer_id)
  live offers = await Server.ranking.for_car(car_id)
  live summary = @thread.summary
  live title =
    "{if @summary.side is :buyer { "Buying from" } else { "Selling to" }} {@summary.other_name}"

  <title>{@title}</title>
  <hgroup>
    <h1>{@title}</h1>
    <p>
      <a href="/cars/{car_id}">{@summary.advert.car.title()}</a>
      " · Only the two of you can see this."
    </p>
  </hgroup>
  <DepartureStrip advert={@summary.advert} today={@summary.today}/>
  <div class="with-aside">
    <div class="stack">
      <Standing summary={@summary}/>
      if @summary.choices.has(:propose) {
        <Proposal summary={@summary} best={@offers.ranked.first()}/>
      }
    </div>
    <Conversation thread={@thread}/>
  </div>
}

view Standing(summary: Summary) {
  live terms = summary.latest.terms
  live departure = summary.advert.departure

  <div class="card stack standing">
    <div class="row spread">
      <h2 class="terms">{@terms.text()}</h2>
      <StageBadge summary={summary}/>
    </div>
    <p role="status">{explain(summary)}</p>
    if summary.stage.is_open() or summary.stage is :agreed | :overdue | :confirmed {
      <div class="stack tight">
        <DriveBar departure={@departure} handover={@terms.handover} today={summary.today}/>
        <DriveLegend/>
      </div>
    }
    if summary.stage.is_open() or summary.stage.is_deal() {
      <Breakdown departure={@departure} terms={@terms} reader={summary.side}/>
    }
    <DecisionButtons summary={summary}/>
  </div>
}

// Each form starts afresh after a move, from the terms that are then on the table.
view Proposal(summary: Summary, best: Summary?) {
  live deciding = calls.deciding_on(summary.position)

  <div class="card stack">
    if summary.side is :seller {
      <hgroup>
        if summary.offer.handover < summary.advert.departure.last_safe_day {
          <h2>"Drive it longer"</h2>
          <p>"Counter with a later day. The rental that you save can come off the price."</p>
        } else {
          <h2>"Make a counteroffer"</h2>
          <p>"The handover can't be any later, but you can ask for another price."</p>
        }
      </hgroup>
      <CounterForm
        key={summary.position.move_count}
        summary={summary}
        best={best}
        on.send={await Server.negotiations.propose(@deciding.seen, value)}
      />
    } else {
      <hgroup>
        <h2>"Make a new offer"</h2>
        <p>"It replaces the one above."</p>
      </hgroup>
      <OfferForm
        key={summary.position.move_count}
        departure={summary.advert.departure}
        today={summary.today}
        start={summary.latest.terms}
        is_backup={summary.position.showing.is_backup}
        on.send={await Server.negotiations.propose(@deciding.seen, value)}
      />
    }
  </div>
}
