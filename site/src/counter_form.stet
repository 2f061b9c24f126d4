// The form in which a seller asks to keep the car longer, and learns what that's worth.
import time { Date }
import ../../share/calendar { day_text }
import ../../share/moves { first_day_to_counter }
import ../../share/pricing { aed, Price, Terms }
import ../../src/negotiations { Summary }
import ./layout { Field }
import ./offer_form { HandoverField, terms_of }
import ./wording { compare }

// `best` is the negotiation at the top of the seller's ranking.
pub view CounterForm(summary: Summary, best: Summary?, on.enter: Terms?, on.send: Terms) {
  live departure = summary.advert.departure
  live first = first_day_to_counter(summary.offer, @departure, summary.today)
  live standing = if summary.stage is :countered { some(summary.latest.terms) } else { none }
  var handover: Date? = @standing?.handover else @departure.last_safe_day
  var price: Price? = @standing?.price
  var is_touched = false

  // The price follows the day, so as to match this offer, unless the seller has named their own.
  var matching: Terms? = if @standing is none { some(summary.offer) } else { none }

  task follow_day {
    restart on @handover, @departure, @matching

    if @matching is some(offer) and @handover is some(day) {
      @price = @departure.equal_price(offer, day)
    }
  }

  task report_entry {
    run while @is_touched
    restart on @price, @handover

    on.enter(terms_of(@price, @handover))
  }

  fn match_price(offer: Terms) {
    @matching = offer
    @is_touched = true
  }

  // allow(unchecked-edit): it adds a proposal, and its caller sends a Seen along with that.
  <form class="proposal" on.input={@is_touched = true} on.submit={await on.send(form)}>
    <HandoverField handover={edit @handover} first={@first} last={@departure.last_safe_day}/>
    if @handover is some(day) and @first <= day <= @departure.last_safe_day {
      <div class="equal-prices">
        <EqualPrice
          rival="{summary.other_name}'s offer"
          day={day}
          price={@departure.equal_price(summary.offer, day)}
          on.use={match_price(summary.offer)}
        />
        if best is some(rival)
            and @departure.value_of(rival.offer) > @departure.value_of(summary.offer) {
          <EqualPrice
            rival="{rival.other_name}'s better offer"
            day={day}
            price={@departure.equal_price(rival.offer, day)}
            on.use={match_price(rival.offer)}
          />
        }
      </div>
    }
    <Field
      label="Your price (AED)"
      name="price"
      inputmode="numeric"
      value={edit @price}
      on.input={@matching = none}
      required
    />
    if @price is some(price)
        and @handover is some(day)
        and @first <= day <= @departure.last_safe_day {
      kept = @departure.value_of(Terms { price, handover: day })
      <p class="verdict">
        "You'd keep "<strong>{aed(kept)}</strong>
        ", which is {compare(kept, @departure.value_of(summary.offer))} with their offer of {summary.offer.text()}."
      </p>
    }
    <footer><button class="primary">"Send counteroffer"</button></footer>
  </form>
}

view EqualPrice(rival: Str, day: Date, price: Price?, on.use) {
  <div class="equal-price">
    if price is some(amount) {
      <p>
        <strong class="price">{aed(amount)}</strong>" on {day_text(day)} is as good as {rival}."
      </p>
      <button type="button" class="small" aria-label="Match {rival}" on.click={on.use()}>
        "Match"
      </button>
    } else {
      <p>"No price on {day_text(day)} comes to the same as {rival}."</p>
    }
  </div>
}
