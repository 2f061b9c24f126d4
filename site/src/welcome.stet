// What a visitor sees: the idea, with a made-up example, and the form to sign in.
import icons { Icon }
import time { Date }
import ../../share/pricing { aed, Departure, Terms }
import ./sign_in { SignInForm }
import ./wording { days_text, from_today }
import ./worth { DriveBar }

fn june(day: Int) -> Date { Date.of(2027, 6, day) else panic("June has 30 days") }

pub view Welcome() {
  <main class="welcome">
    <div class="pitch dark">
      <p class="name"><Icon name={icons.plane_takeoff}/>"For people leaving Dubai"</p>
      <h1>"Sell it, drive it longer."</h1>
      <p>
        "Hand your car over early, and you'll be renting one until you fly. So here, offers are ranked by what you have left after the rental."
      </p>
      <div class="example">
        <p>"Say you fly in 28 days, and a rental costs AED 150 a day."</p>
        <ExampleOffer terms={Terms { price: 62_000, handover: june(2) }} is_best={false}/>
        <ExampleOffer terms={Terms { price: 60_000, handover: june(26) }} is_best={true}/>
      </div>
    </div>
    <div class="entry"><SignInForm/></div>
  </main>
}

view ExampleOffer(terms: Terms, is_best: Bool) {
  departure = Departure { flight: june(29), last_safe_day: june(26), daily_rental: 150 }

  <div class="offer" class.best={is_best}>
    <p>
      <span>"{aed(terms.price)}, {from_today(terms.handover, june(1))}"</span>
      <strong>"You keep {aed(departure.value_of(terms))}"</strong>
    </p>
    <DriveBar departure={departure} handover={terms.handover} today={june(1)}/>
    <small>"You'd rent for {days_text(departure.rental_days(terms.handover))}."</small>
  </div>
}
