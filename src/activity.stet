// What a member is selling and buying, and what's waiting for their answer.
import server/backend { Now, User }
import ../share/calendar { dubai_date }
import ../share/cars { Advert }
import ./access
import ./listings { Availability, availability_of }
import ./negotiations { summarize, Summary }
import ./photos { Photo }
import ./ranking { offers_on }
import ./state { State }

// `kept` is the value of the deal, or else of the best open offer. Backups aren't counted as open.
pub data Sale {
  key id: Text,
  advert: Advert,
  cover: Photo?,
  availability: Availability,
  open_offers: Int,
  to_answer: Int,
  kept: Int?,
}

// The newest listing comes first.
export query selling(user: User, db: State, now: Now) -> List<Sale> {
  today = dubai_date(now)
  access.own_listings(db, user).reversed().map(((id, listing)) => {
    offers = offers_on(db, user, id, today)
    terms = if offers.deal is some(deal) {
      some(deal.latest.terms)
    } else {
      offers.ranked.first()?.offer
    }

    Sale {
      id,
      advert: listing.advert,
      cover: photos.cover(db, id),
      availability: availability_of(db, listing, today),
      open_offers: if offers.deal is none { offers.ranked.size } else { 0 },
      to_answer: offers.ranked.count(needs_answer)
        + if offers.deal.map(needs_answer) == true { 1 } else { 0 },
      kept: terms.map(it => listing.advert.departure.value_of(it)),
    }
  })
}

// Those that need an answer come first, and then the most recent.
export query buying(user: User, db: State, now: Now) -> List<Summary> {
  access.seats_as_buyer(db, user)
    .map(seat => summarize(db, seat, dubai_date(now)))
    .sorted_by(it => (needs_answer(it), it.latest.at))
    .reversed()
}

pub data Waiting { selling: Int, buying: Int }

export query waiting(user: User, db: State, now: Now) -> Waiting {
  Waiting {
    selling: selling(user, db, now).sum(sale => sale.to_answer),
    buying: buying(user, db, now).count(needs_answer),
  }
}

fn needs_answer(summary: Summary) -> Bool {
  summary.stage is :overdue or summary.choices.any(it => it is :accept | :complete)
}
