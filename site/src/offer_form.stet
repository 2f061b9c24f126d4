// The form in which a buyer names a price and a day.
import time { Date }
import ../../share/calendar { day_text }
import ../../share/pricing { Departure, Price, Terms }
import ./layout { Field }
import ./worth { Breakdown }

pub view OfferForm(
  departure: Departure,
  today: Date,
  start: Terms,
  is_backup: Bool,
  on.enter: Terms?,
  on.send: Terms,
) {
  var price: Price? = start.price
  var handover: Date? = max(today, min(start.handover, departure.last_safe_day))
  var is_touched = false

  // If a field's handler did this, the page wouldn't put what was typed back after a reload.
  task report_entry {
    run while @is_touched
    restart on @price, @handover

    on.enter(terms_of(@price, @handover))
  }

  // allow(unchecked-edit): it adds a proposal, and its caller sends a Seen along with that.
  <form class="proposal" on.input={@is_touched = true} on.submit={await on.send(form)}>
    <HandoverField handover={edit @handover} first={today} last={departure.last_safe_day}/>
    <Field label="Your price (AED)" name="price" inputmode="numeric" value={edit @price} required/>
    if @price is some(price)
        and @handover is some(handover)
        and today <= handover <= departure.last_safe_day {
      <Breakdown departure={departure} terms={Terms { price, handover }} reader={:buyer}/>
    }
    if is_backup {
      <p class="alert warning backup-notice">
        "This car is promised to another buyer, so your offer is a backup. It can be accepted if that deal falls through."
      </p>
    }
    <footer><button class="primary">"Send offer"</button></footer>
  </form>
}

pub fn terms_of(price: Price?, handover: Date?) -> Terms? {
  Terms { price: try price, handover: try handover }
}

// A date field, and a slider over the days that are allowed.
pub view HandoverField(edit handover: Date?, first: Date, last: Date) {
  live offset = time.days_between(first, @handover else first)

  <Field label="Handover day" name="handover" type="date" value={edit @handover} required/>
  if first < last {
    <div class="day-slider">
      <input
        type="range"
        aria-label="Move the handover"
        aria-valuetext={day_text(@handover else first)}
        min="0"
        max={time.days_between(first, last)}
        value={@offset}
        on.input={@handover = first.plus_days(value)}
      />
      <small>{day_text(first)}</small>
      <small>"{day_text(last)}, the last safe day"</small>
    </div>
  }
}
