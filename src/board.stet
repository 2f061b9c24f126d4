// The cars that are for sale, and then those that are taking backups. Nothing here depends on
// anyone's offers.
import text_search
import time { Date }
import server/backend { Now, User }
import ../share/calendar { dubai_date }
import ../share/cars { Advert, Body, SearchWords }
import ./access { Posting }
import ./photos { Photo }
import ./state { State }

pub table Order   | label: Str {
  leaving_soonest | "Leaving soonest"
  cheapest        | "Lowest price"
  least_driven    | "Fewest kilometers"
  just_listed     | "Just listed"
}

pub data Search {
  words: SearchWords = "",
  body: Body? = none,
  budget: Int? = none,
  order: Order = :leaving_soonest,
  page: Int = 1,
}

pub data Card { key id: Text, advert: Advert, cover: Photo?, is_promised: Bool }

// `total` counts the cars that match, on every page, and `promised` those that are taking backups.
pub data Board {
  today: Date,
  cards: List<Card>,
  total: Size,
  promised: Size,
  page: Size,
  page_count: Size,
}

const page_size = 24

export query find(_user: User, db: State, now: Now, search: Search) -> Board {
  today = dubai_date(now)
  found = sorted_matches(db, search, today)
  (total, promised) = (found.size, found.count(it => it.is_promised))
  page_count = max(1, total.ceil_div(page_size))
  page = search.page.clamp(1, page_count)
  start = (page - 1) * page_size
  cards = found[start..min(start + page_size, total)].map(it => card_of(db, it.id, today))
  Board { today, cards, total, promised, page, page_count }
}

fn card_of(db: State, id: Str, today: Date) -> Card {
  Posting { advert, is_promised } =
    access.posting(db, id, today) else panic("the search has just found it")
  Card { id, advert, cover: photos.cover(db, id), is_promised }
}

// Those for sale come first. Each group is in the search's order, and a tie goes to the older
// listing.
fn sorted_matches(db: State, search: Search, today: Date) -> List<Match> {
  words = text_search.fold(search.words).split(' ').list().map(word => Text(word))
  oldest_first = matches(db, search, words, today)
  found = if search.order is :just_listed { oldest_first.reversed() } else { oldest_first }
  found.sorted_by(it => (it.is_promised, it.sort_key))
}

pub fn matches(db: State, search: Search, folded_words: [Text], today: Date) -> List<Match> {
  access.listing_ids(db).filter_map(id => match_of(db, id, search, folded_words, today))
}

pub data Match { id: Text, is_promised: Bool, sort_key: Int }

pub fn match_of(db: State, id: Text, search: Search, folded_words: [Text], today: Date) -> Match? {
  Posting { advert, is_promised } = try access.posting(db, id, today)
  if not fits(advert, search) or not mentions(advert, folded_words) { return none }
  Match { id, is_promised, sort_key: sort_key(advert, search.order) }
}

fn fits(advert: Advert, search: Search) -> Bool {
  (search.body is none or search.body == advert.car.body)
    and advert.asking_price <= (search.budget else advert.asking_price)
}

fn mentions(advert: Advert, folded_words: [Text]) -> Bool {
  car = advert.car
  text = text_search.fold(
    "{car.title()} {car.color.label} {car.body.label} {car.specs.label} {advert.area}"
  )
  folded_words.all(word => text.contains(word))
}

fn sort_key(advert: Advert, order: Order) -> Int {
  match order {
    :leaving_soonest => advert.departure.flight.day_number()
    :cheapest => advert.asking_price
    :least_driven => advert.car.kilometers
    :just_listed => 0  // The ids are already in the order that they were listed.
  }
}
