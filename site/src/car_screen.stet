// One car, as its seller or a buyer sees it.
import calls
import time { Date }
import ../../share/calendar { day_text }
import ../../share/cars { Advert }
import ../../share/pricing { Terms, aed }
import ../../src/listings { ShownListing }
import ../../src/negotiations { Summary }
import ../../src/ranking
import ./advert_screens { DepartureForm }
import ./layout { Shell }
import ./listing_controls { ListingControls, availability_text }
import ./offer_form { OfferForm }
import ./offers_table { SellersOffers }
import ./photo_views { Gallery, PhotoEditor }
import ./stages { StageBadge, address_of, explain }
import ./wording { from_today }

view CarScreen(id: Text) at "/cars/{id}" in Shell {
  live listing = await Server.listings.one(id)
  live offers = await Server.ranking.for_car(id)
  live title = @listing.advert.car.title()
  live may_change_departure = @offers.deal is some(deal) and deal.stage is not :completed

  <title>{@title}</title>
  <header>
    <hgroup>
      <h1>{@title}</h1>
      <p>
        "{@listing.advert.area} · listed by {if @listing.is_mine { "you" } else { @listing.seller_name }}"
      </p>
    </hgroup>
    if @may_change_departure {
      <a class="button" href="#departure">"Change your departure"</a>
    }
    <ListingControls listing={@listing}/>
  </header>
  if @listing.availability is not :on_board {
    <p class="alert">"{availability_text(@listing.availability)}."</p>
  }
  <DepartureStrip advert={@listing.advert} today={@listing.today}/>
  if @listing.is_mine { <SellersOffers offers={@offers}/> }
  <div class="with-aside">
    <CarDetails listing={@listing}/>
    if @listing.my_negotiation is some(summary) {
      <MyNegotiation summary={summary}/>
    } else if not @listing.is_mine {
      <FirstOffer listing={@listing}/>
    } else if @listing.may_edit {
      <PhotoEditor listing={@listing}/>
    } else if @may_change_departure {
      <DepartureForm id={id} advert={@listing.advert}/>
    }
  </div>
}

view FirstOffer(listing: ShownListing) {
  live advert = listing.advert
  live decision = calls.deciding_on(listing.showing)

  <div class="card stack">
    <hgroup>
      <h2>
        {if listing.showing.is_backup { "Make a backup offer" } else { "Make an offer" }}
      </h2>
      <p>
        "Each day that you wait saves "<bdi>{listing.seller_name}</bdi>
        " {aed(@advert.departure.daily_rental)}. Other buyers can't see your offer."
      </p>
    </hgroup>
    <OfferForm
      departure={@advert.departure}
      today={listing.today}
      start={Terms { price: @advert.asking_price, handover: @advert.departure.last_safe_day }}
      is_backup={listing.showing.is_backup}
      on.send={await Server.negotiations.open(listing.id, @decision.seen, value)}
    />
  </div>
}

view MyNegotiation(summary: Summary) {
  <div class="card stack">
    <div class="row spread">
      <h2>"Your negotiation"</h2><StageBadge summary={summary}/>
    </div>
    <p class="terms">{summary.latest.terms.text()}</p>
    <p role="status">{explain(summary)}</p>
    <a class="button primary" href={address_of(summary)}>"Open the negotiation"</a>
  </div>
}

pub view DepartureStrip(advert: Advert, today: Date) {
  live departure = advert.departure

  <dl class="departure">
    <div><dt>"Asking price"</dt><dd>{aed(advert.asking_price)}</dd></div>
    <div><dt>"Daily rental"</dt><dd>{aed(@departure.daily_rental)}</dd></div>
    <Deadline label="Last safe day" day={@departure.last_safe_day} today={today}/>
    <Deadline label="Flight" day={@departure.flight} today={today}/>
  </dl>
}

view Deadline(label: Str, day: Date, today: Date) {
  <div><dt>{label}</dt><dd>"{day_text(day)} "<small>{from_today(day, today)}</small></dd></div>
}

view CarDetails(listing: ShownListing) {
  live car = listing.advert.car

  <div class="card details">
    <Gallery listing={listing}/>
    if not listing.advert.description.is_blank() {
      <p class="description" dir="auto">{listing.advert.description}</p>
    }
    <dl class="stub">
      <div><dt>"Driven"</dt><dd>"{@car.kilometers.with_commas()} km"</dd></div>
      <div><dt>"Body"</dt><dd>{@car.body.label}</dd></div>
      <div><dt>"Color"</dt><dd>{@car.color.label}</dd></div>
      <div><dt>"Specs"</dt><dd>{@car.specs.label}</dd></div>
    </dl>
  </div>
}
