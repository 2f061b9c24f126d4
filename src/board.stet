// The cars that are for sale. Nothing here depends on anyone's offers.
import text_search
import time { Date }
import server/backend { Now, User }
import ../share/calendar { dubai_date }
import ../share/cars { Advert, Body, SearchWords }
import ./access
import ./photos { Photo }
import ./state { State }

pub table Order   | label: Str {
  leaving_soonest | "Leaving soonest"
  cheapest        | "Lowest price"
  least_driven    | "Fewest kilometers"
  just_listed     | "Just listed"
}

pub data Search {
  words: SearchWords = "",
  body: Body? = none,
  budget: Int? = none,
  order: Order = :leaving_soonest,
  page: Int = 1,
}

pub data Card { key id: Text, advert: Advert, cover: Photo? }

// `total` counts the cars that match, on every page.
pub data Board { today: Date, cards: List<Card>, total: Size, page: Size, page_count: Size }

const page_size = 24

export query find(_user: User, db: State, now: Now, search: Search) -> Board {
  today = dubai_date(now)
  words = text_search.fold(search.words).split(' ').list().map(word => Text(word))
  var cards = access.listings_on_board(db, today)
    .filter(((_, listing)) => fits(listing.advert, search) and mentions(listing.advert, words))
    .map(((id, listing)) => Card { id, advert: listing.advert, cover: photos.cover(db, id) })
  sort(edit cards, search.order)

  total = cards.size
  page_count = max(1, total.ceil_div(page_size))
  page = search.page.clamp(1, page_count)
  start = (page - 1) * page_size
  Board { today, cards: cards[start..min(start + page_size, total)], total, page, page_count }
}

fn fits(advert: Advert, search: Search) -> Bool {
  (search.body is none or search.body == advert.car.body)
    and advert.asking_price <= (search.budget else advert.asking_price)
}

fn mentions(advert: Advert, folded_words: [Text]) -> Bool {
  car = advert.car
  text = text_search.fold(
    "{car.title()} {car.color.label} {car.body.label} {car.specs.label} {advert.area}"
  )
  folded_words.all(word => text.contains(word))
}

fn sort(edit oldest_first: List<Card>, order: Order) {
  match order {
    :leaving_soonest => oldest_first.sort_by(card => card.advert.departure.flight)
    :cheapest => oldest_first.sort_by(card => card.advert.asking_price)
    :least_driven => oldest_first.sort_by(card => card.advert.car.kilometers)
    :just_listed => oldest_first.reverse()
  }
}
