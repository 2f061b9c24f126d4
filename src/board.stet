// The cars that are for sale. Nothing here depends on anyone's offers.
import text_search
import time { Date }
import server/backend { Now, User }
import ../share/calendar { dubai_date }
import ../share/cars { Advert, Body }
import ./access
import ./photos { Photo }
import ./state { State }

pub table Order   | label: Str {
  leaving_soonest | "Leaving soonest"
  cheapest        | "Lowest price"
  least_driven    | "Fewest kilometers"
  just_listed     | "Just listed"
}

pub data Search {
  words: Text = "",
  body: Body? = none,
  budget: Int? = none,
  order: Order = :leaving_soonest,
  page: Int = 1,
}

pub data Card { key id: Text, advert: Advert, cover: Photo? }

// `total` counts the cars that match, on every page.
pub data Board { today: Date, cards: List<Card>, total: Size, page: Size, page_count: Size }

const page_size = 24

export query find(_user: User, db: State, now: Now, search: Search) -> Board {
  today = dubai_date(now)
  var cards = access.listings_on_board(db, today)
    .filter(((_, listing)) => matches(listing.advert, search))
    .map(((id, listing)) => Card { id, advert: listing.advert, cover: photos.cover(db, id) })
  sort(edit cards, search.order)

  total = cards.size
  page_count = max(1, total.ceil_div(page_size))
  page = search.page.clamp(1, page_count)
  start = (page - 1) * page_size
  Board { today, cards: cards[start..min(start + page_size, total)], total, page, page_count }
}

fn matches(advert: Advert, search: Search) -> Bool {
  car = advert.car
  text = "{car.title()} {car.color.label} {car.body.label} {car.specs.label} {advert.area}"
  (search.body is none or search.body == car.body)
    and advert.asking_price <= (search.budget else advert.asking_price)
    and search.words.split(' ').list().all(word => text_search.contains(text, word))
}

fn sort(edit oldest_first: List<Card>, order: Order) {
  match order {
    :leaving_soonest => oldest_first.sort_by(card => card.advert.departure.flight)
    :cheapest => oldest_first.sort_by(card => card.advert.asking_price)
    :least_driven => oldest_first.sort_by(card => card.advert.car.kilometers)
    :just_listed => oldest_first.reverse()
  }
}
