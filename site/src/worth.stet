// What a price and a handover day are worth to the seller.
import time { Date }
import ../../share/moves { Side }
import ../../share/pricing { aed, Departure, Terms }
import ./wording { days_text }

// The days from today to the flight: first in the seller's own car, and then in a rented one.
pub view DriveBar(departure: Departure, handover: Date, today: Date) {
  live remaining = departure.rental_days(today)
  live rented = min(@remaining, departure.rental_days(handover))
  live own = @remaining - @rented

  <div
    class="drive-bar"
    role="img"
    aria-label="Own car for {days_text(@own)}, then a rental for {days_text(@rented)}"
  >
    if @own > 0 { <span class="own" style.flex-grow="{@own}"></span> }
    if @rented > 0 { <span class="rented" style.flex-grow="{@rented}"></span> }
  </div>
}

pub view DriveLegend() {
  <p class="legend">
    <span>"From today to the flight:"</span>
    <span><i class="own"></i>"own car"</span>
    <span><i class="rented"></i>"rental"</span>
  </p>
}

pub view Breakdown(departure: Departure, terms: Terms, reader: Side) {
  <dl class="breakdown">
    <div><dt>"Price"</dt><dd>{aed(terms.price)}</dd></div>
    <div>
      <dt>
        "Rental for {days_text(departure.rental_days(terms.handover))} at {aed(departure.daily_rental)}"
      </dt>
      <dd>{aed(-departure.rental_cost(terms.handover))}</dd>
    </div>
    <div class="total">
      <dt>
        {if reader is :seller { "You keep" } else { "The seller keeps" }}
      </dt>
      <dd>{aed(departure.value_of(terms))}</dd>
    </div>
  </dl>
}
