import tasks
import test_tabs { css }
import server/backend
import server/scenarios { TestClient, anonymous, wait }
import ../share/calendar { march }
import ../share/cars { Car }
import ../share/pricing { Departure }
import ./account { joined }
import ./backups { promised_prado }
import ./listings { prado }
import ./main { play }
import ./state { Listing, Status }

// No two orders put these three cars in the same sequence.
fn list_three_cars(seller: TestClient) {
  golf = Advert {
    car: Car { make: "VW", model: "Golf", year: 2017, kilometers: 120_000, body: :hatchback },
    area: "Mirdif",
    description: "",
    asking_price: 50_000,
    departure: Departure { flight: march(2), last_safe_day: march(1), daily_rental: 90 },
  }

  sunny = Advert {
    ..golf,
    car: Car { make: "Nissan", model: "Sunny", year: 2020, kilometers: 99_000, specs: :imported },
    asking_price: 24_000,
    departure: Departure { flight: march(30), last_safe_day: march(20), daily_rental: 70 },
  }

  for advert in [golf, prado(), sunny] { _ = seller.send(Server.listings.add(advert)) }
}

test "the board shows each car's figures, in the chosen order" with scenarios, test_tabs {
  play(() => {
    list_three_cars(joined("ann"))
    tab = joined("bo").open_tab("/")
    expect tab.is_visible("3 cars for sale") and tab.is_visible("99,000 km · Imported · Mirdif")
    expect tab.texts(css(".flies")) == ["Flies tomorrow", "Flies in 27 days", "Flies in 29 days"]
    expect tab.texts(css(".price")) == ["AED 50,000", "AED 95,000", "AED 24,000"]
    expect tab.texts(css(".stub dd"))
      == ["Mon 1 Mar", "AED 90", "Thu 25 Mar", "AED 150", "Sat 20 Mar", "AED 70"]

    tab.type("Order", "Lowest price")
    expect tab.texts(css(".board h2")) == ["2020 Nissan Sunny", "2017 VW Golf", "2019 Toyota Prado"]
    tab.type("Order", "Fewest kilometers")
    expect tab.texts(css(".board h2")) == ["2019 Toyota Prado", "2020 Nissan Sunny", "2017 VW Golf"]
    tab.type("Order", "Just listed")
    expect tab.texts(css(".board h2")) == ["2020 Nissan Sunny", "2019 Toyota Prado", "2017 VW Golf"]
  })
}

test "a car that's taking backups is marked, and comes after those for sale in every order"
    with scenarios, test_tabs {
  play(() => {
    // In each order, one of these two would otherwise come before the Prado, and one after it.
    (bo, other) = (joined("bo"), Car { make: "VW", model: "Golf", year: 2017, kilometers: 1 })
    sooner = Departure { flight: march(9), last_safe_day: march(8), daily_rental: 90 }
    later = Departure { ..sooner, flight: march(30) }
    cheaper = Advert { ..prado(), car: other, asking_price: 50_000, departure: sooner }
    var dearer = Advert { ..cheaper, asking_price: 99_000, departure: later }
    dearer.car.kilometers = 200_000
    _ = bo.send(Server.listings.add(cheaper))
    deal = promised_prado()
    _ = bo.send(Server.listings.add(dearer))
    deal.turn_on()

    tab = bo.open_tab("/")
    expect tab.is_visible("2 cars for sale, and 1 taking backups")
    expect tab.texts(css(".board .badge")) == ["Promised, taking backups"]
    for order in Order.all {
      tab.type("Order", order.label)
      expect tab.texts(css(".price"))
        == if order is :just_listed {
          ["AED 99,000", "AED 50,000", "AED 95,000"]
        } else {
          ["AED 50,000", "AED 99,000", "AED 95,000"]
        }
    }

    tab.type("Search", "prado")
    tab.click("2019 Toyota Prado")
    expect tab.is_visible("Promised, taking backups.")
  })
}

test "a buyer narrows the board by budget, body and words" with scenarios, test_tabs {
  play(() => {
    list_three_cars(joined("ann"))
    tab = joined("bo").open_tab("/")
    tab.type("Budget", "Up to AED 50,000")
    expect tab.texts(css(".board h2")) == ["2017 VW Golf", "2020 Nissan Sunny"]
    tab.type("Body", "Sedan")
    expect tab.texts(css(".board h2")) == ["2020 Nissan Sunny"]
    tab.type("Search", "marina TOYOTA")
    expect tab.has_text(css(".empty"), "No cars match.")
    tab.type("Budget", "Any price")
    tab.type("Body", "Any body")
    expect tab.texts(css(".board h2")) == ["2019 Toyota Prado"]
  })
}

test "a car leaves the board when its last safe day ends in Dubai" with scenarios {
  play(() => {
    ann = joined("ann")
    list_three_cars(ann)
    wait(10h + 50m)
    expect ann.send(Server.board.find(Search {})).total == 3
    wait(10m)
    expect ann.send(Server.board.find(Search {})).total == 2
    expect anonymous().send(Server.board.find(Search {})) fails e and e.kind is :signed_out
  })
}

test "an empty board says so, and a full one has pages" with scenarios, test_tabs {
  play(() => {
    ann = joined("ann")
    expect ann.open_tab("/").has_text(css(".empty"), "No cars are for sale yet.")
    for asking_price in 1..=25 {
      _ = ann.send(Server.listings.add(Advert { ..prado(), asking_price }))
    }

    tab = ann.open_tab("/?order=cheapest&page=9")
    expect tab.texts(css(".price")) == ["AED 25"]
    tab.type("Search", "prado")
    expect tab.count(css(".price")) == 24
  })
}

test "a search has up to 100 characters, and the page cuts a longer one short"
    with scenarios, test_tabs {
  play(() => {
    ann = joined("ann")
    list_three_cars(ann)
    longest = "{"é ".repeat(48)}golf"
    call = Server.board.find(Search { words: "WORDS" })
    expect ann.post(call.path, call.body.replace("WORDS", longest)).int_at("total") == 1
    for words in ["{longest} ", "a ".repeat(100_000)] {
      expect ann.post(call.path, call.body.replace("WORDS", words))
        .contains("Search for up to 100 characters.")
    }

    tab = ann.open_tab("/?words={"a+".repeat(48)}golfing")
    expect tab.texts(css(".board h2")) == ["2017 VW Golf"]
  })
}

// Its description takes 8 KB, which is the most that one can.
fn wordy_listing(status: Status) -> Listing {
  Listing {
    seller_id: "ann",
    advert: Advert { ..prado(), description: "😀".repeat(2_000) },
    status,
  }
}

// A page of such cars takes a fifth of this limit, and a thousand of them take eight times it.
fn find_in_a_megabyte(db: State, search: Search) -> Board {
  tasks.isolated(limits: tasks.Limits { memory: 1_000_000 }, () => {
    find(backend.fake_user("bo"), db, march(2).start_of_day(), search)
  })
}

test "cars that have been taken down don't use up a search's memory" {
  var db = State {}
  for i in 0..1_000 { db.listings.insert("{i}", wordy_listing(:taken_down)) }
  db.listings.insert("car", wordy_listing(:for_sale))
  expect find_in_a_megabyte(db, Search {}).cards.map(card => card.id) == ["car"]
}

test "any search of any board needs memory for only a page of adverts" (
  statuses: [Status; 4],
  order: Order,
  page: u8,
  budget: u16?,
) {
  var db = State {}, fitting = 0
  for i in 0..1_000 {
    var listing = wordy_listing(statuses[i % 4])
    listing.advert.asking_price = 1 + i
    db.listings.insert("{i}", listing)
    if listing.status is :for_sale and i < (budget else 1_000) { fitting += 1 }
  }

  found = find_in_a_megabyte(db, Search { order, page, budget: budget.map(most => Int(most)) })
  expect found.total == fitting and found.cards.size == min(24, fitting - 24 * (found.page - 1))
  expect found.cards.all(card => db.listings.get(card.id)?.advert == card.advert)
}
