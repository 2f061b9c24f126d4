// One car, as its seller or a buyer sees it.
import icons { Icon }
import time { Date }
import ../../share/calendar { day_text }
import ../../share/cars { Advert }
import ../../share/pricing { aed }
import ../../src/listings { ShownListing }
import ./car_picture { CarDrawing }
import ./layout { Shell }
import ./wording { from_today }

view CarScreen(id: Text) at "/cars/{id}" in Shell {
  live listing = await Server.listings.one(id)
  live title = @listing.advert.car.title()

  <title>{@title}</title>
  <header>
    <hgroup>
      <h1>{@title}</h1>
      <p>
        "{@listing.advert.area} · listed by {if @listing.is_mine { "you" } else { @listing.seller_name }}"
      </p>
    </hgroup>
    if @listing.is_mine {
      <a class="button" href="/cars/{id}/edit"><Icon name={icons.pencil}/>"Edit"</a>
    }
  </header>
  <DepartureStrip advert={@listing.advert} today={@listing.today}/>
  <CarDetails listing={@listing}/>
}

pub view DepartureStrip(advert: Advert, today: Date) {
  live departure = advert.departure

  <dl class="departure">
    <div><dt>"Asking price"</dt><dd>{aed(advert.asking_price)}</dd></div>
    <div><dt>"Daily rental"</dt><dd>{aed(@departure.daily_rental)}</dd></div>
    <Deadline label="Last safe day" day={@departure.last_safe_day} today={today}/>
    <Deadline label="Flight" day={@departure.flight} today={today}/>
  </dl>
}

view Deadline(label: Str, day: Date, today: Date) {
  <div><dt>{label}</dt><dd>"{day_text(day)} "<small>{from_today(day, today)}</small></dd></div>
}

view CarDetails(listing: ShownListing) {
  live car = listing.advert.car

  <div class="card details">
    <CarDrawing car={@car}/>
    if not listing.advert.description.is_blank() {
      <p class="description">{listing.advert.description}</p>
    }
    <dl class="stub">
      <div><dt>"Driven"</dt><dd>"{@car.kilometers.with_commas()} km"</dd></div>
      <div><dt>"Body"</dt><dd>{@car.body.label}</dd></div>
      <div><dt>"Color"</dt><dd>{@car.color.label}</dd></div>
      <div><dt>"Specs"</dt><dd>{@car.specs.label}</dd></div>
    </dl>
  </div>
}
