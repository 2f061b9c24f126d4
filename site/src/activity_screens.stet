// A member's own cars, and their own offers.
import icons { Icon }
import ../../share/calendar { day_text }
import ../../share/pricing { aed }
import ../../src/activity { Sale }
import ./car_picture { CarPicture }
import ./layout { Shell }
import ./listing_controls { availability_text }
import ./stages { StageBadge, address_of }

view SellingScreen() at "/selling" in Shell {
  live sales = await Server.activity.selling()

  <title>"Your cars"</title>
  <h1>"Your cars"</h1>
  if @sales.is_empty() {
    <div class="empty">
      <p>"Leaving Dubai? List your car, and keep driving it until the handover."</p>
      <a class="button primary" href="/sell"><Icon name={icons.plus}/>"List your car"</a>
    </div>
  }
  <ul class="activity">
    for sale in @sales { <SaleRow sale={sale}/> }
  </ul>
}

view SaleRow(sale: Sale) {
  <li class="card">
    <CarPicture car={sale.advert.car} cover={sale.cover}/>
    <div>
      <h2><a class="covers" href="/cars/{sale.id}">{sale.advert.car.title()}</a></h2>
      <p class="muted">
        "{availability_text(sale.availability)} · flight on {day_text(sale.advert.departure.flight)}"
      </p>
      if sale.to_answer > 0 {
        <span class="badge warning">"{sale.to_answer} to answer"</span>
      }
    </div>
    <p class="figure">
      if sale.kept is some(kept) {
        <span class="price">{aed(kept)}</span>
        <small>
          match sale.open_offers {
            0 => " after rental"
            1 => " after rental, from 1 offer"
            count => " after rental, the best of {count} offers"
          }
        </small>
      } else {
        <small>"No open offers"</small>
      }
    </p>
  </li>
}

view BuyingScreen() at "/buying" in Shell {
  live summaries = await Server.activity.buying()

  <title>"Your offers"</title>
  <h1>"Your offers"</h1>
  if @summaries.is_empty() {
    <div class="empty">
      <p>"You haven't made an offer yet."</p>
      <a class="button primary" href="/">"Find a car"</a>
    </div>
  }
  <ul class="activity">
    for summary in @summaries key summary.position.car_id {
      <li class="card">
        <CarPicture car={summary.advert.car} cover={summary.cover}/>
        <div>
          <h2><a class="covers" href={address_of(summary)}>{summary.advert.car.title()}</a></h2>
          <p class="muted">"From "<bdi>{summary.other_name}</bdi>" · {summary.advert.area}"</p>
          <StageBadge summary={summary}/>
        </div>
        <p class="figure">
          <span class="price">{aed(summary.latest.terms.price)}</span>
          <small>" on {day_text(summary.latest.terms.handover)}"</small>
        </p>
      </li>
    }
  </ul>
}
