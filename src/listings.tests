import test_tabs { css }
import server/scenarios { anonymous, kill, start, stored_rows, wait }
import ../share/calendar { march }
import ../share/cars { Car }
import ../share/pricing { Departure }
import ./account { joined, signed_in }
import ./main { play }
import ./negotiations { anns_prado, bidder }

// Most tests sell this car. Its seller flies on 28 March, and would rent for AED 150 a day.
pub fn prado() -> Advert {
  Advert {
    car: Car { make: "Toyota", model: "Prado", year: 2019, kilometers: 86_000, body: :suv },
    area: "Dubai Marina",
    description: "One owner, and serviced by the dealer.",
    asking_price: 95_000,
    departure: Departure { flight: march(28), last_safe_day: march(25), daily_rental: 150 },
  }
}

test "a car is listed once, even if it's sent again after the server is killed" with scenarios {
  play(() => {
    same_call = joined("ann").with_header("idempotency-key", "k1")
    id = same_call.send(Server.listings.add(prado()))
    kill()
    start([])
    expect same_call.send(Server.listings.add(prado())) == id
    expect stored_rows("listings").size == 1
    expect anonymous().send(Server.listings.add(prado())) fails e and e.kind is :signed_out
  })
}

test "a listing's dates have to make sense" with scenarios {
  play(() => {
    ann = joined("ann")
    call = Server.listings.add(prado())
    expect ann.post(call.path, call.body.replace("2027-03-25", "2027-03-29"))
      .contains("can't be after the flight")
    expect ann.post(call.path, call.body.replace("2027-03-28", "2028-03-28"))
      .contains("less than a year away")
    expect ann.post(call.path, call.body.replace("2019", "2029")).contains("hasn't come yet")
    wait(24h * 25)
    expect joined("bo").send(call) fails e and e.message == "That day has already passed."
  })
}

test "a seller lists a car, is told of their mistakes, and edits it" with scenarios, test_tabs {
  play(() => {
    tab = joined("ann").open_tab("/")
    tab.click("Sell a car")
    tab.type("Make", "Toyota")
    tab.type("Model", "Prado")
    tab.type("Year", "2019")
    tab.type("Kilometers", "86000")
    tab.type("Asking price (AED)", "95000")
    tab.type("Area", "Mirdif")
    tab.type("Body", "SUV")
    tab.type("Daily rental (AED)", "150")
    tab.type("Flight date", "2027-03-28")
    tab.type("Last safe day", "2027-03-29")
    tab.click("Put it on the board")
    expect tab.is_visible("The last safe day can't be after the flight.")
    tab.type("Last safe day", "2027-02-28")
    tab.click("Put it on the board")
    expect tab.texts(css(".field-error")) == ["That day has already passed."]
    tab.type("Last safe day", "2027-03-25")
    tab.click("Put it on the board")
    expect tab.texts(css(".departure dd"))
      == ["AED 95,000", "AED 150", "Thu 25 Mar in 24 days", "Sun 28 Mar in 27 days"]
    expect tab.texts(css(".details dd")) == ["86,000 km", "SUV", "White", "GCC specs"]

    tab.click("Edit")
    tab.type("Asking price (AED)", "93000")
    tab.type("Last safe day", "2027-02-28")
    tab.click("Save")
    expect tab.texts(css(".field-error")) == ["That day has already passed."]
    tab.type("Last safe day", "2027-03-25")
    tab.click("Save")
    expect tab.is_visible("AED 93,000") and tab.is_visible("Mirdif · listed by you")
  })
}

test "a buyer can look at a listing, but can't edit it" with scenarios, test_tabs {
  play(() => {
    (id, bo) = (joined("ann").send(Server.listings.add(prado())), joined("bo"))
    tab = bo.open_tab("/")
    tab.click("2019 Toyota Prado")
    expect tab.is_visible("Dubai Marina · listed by ann") and not tab.is_visible("Edit")
    tab.visit("/cars/{id}/edit")
    expect tab.is_visible("That isn't one of your cars.")
    change = Edit.of(prado(), Advert { ..prado(), asking_price: 1 })
    expect bo.send(Server.listings.update(id, change)) fails e and e.kind is :not_found
  })
}

test "an edit from an old screen doesn't undo a newer one" with scenarios {
  play(() => {
    ann = joined("ann")
    id = ann.send(Server.listings.add(prado()))
    _ = ann.send(Server.listings.update(id, Edit.of(prado(), Advert { ..prado(), area: "JLT" })))
    late = Edit.of(prado(), Advert { ..prado(), asking_price: 90_000 })
    expect ann.send(Server.listings.update(id, late)) fails e and e.code == "changed_elsewhere"
  })
}

test "a car that's off the board takes no offers, and its old ones lapse"
    with scenarios, test_tabs {
  play(() => {
    (ann, car) = anns_prado()
    (bo, tab) = (bidder("bo", car, 92_000, 5), ann.open_tab("/cars/{car}"))
    expect bo.client.send(Server.listings.set_paused(car, true)) fails e and e.kind is :not_found
    tab.click("Take off the board")
    expect tab.has_text(css("dialog"), "1 offer will lapse.")
    tab.click("Yes, take it off")
    expect tab.is_visible("Off the board.")
    expect bidder("cy", car, 92_000, 5) fails e and e.message == "That car isn't on the board."
    expect bo.propose(93_000, 5) fails e and e.message == "The car is no longer on the board."
    tab.click("Put back on the board")
    expect bo.stage() is :outdated
  })
}

test "only staff can take a listing down, and it stays down" with scenarios, test_tabs {
  play(() => {
    ((ann, car), bo) = (anns_prado(), joined("bo"))
    expect not bo.open_tab("/cars/{car}").is_visible("Take down")
    expect bo.send(Server.listings.take_down(car)) fails e and e.kind is :forbidden

    tab = signed_in("admin").open_tab("/cars/{car}")
    tab.click("Take down")
    tab.click("Yes, take it down")
    expect tab.has_text(css(".empty"), "No cars are for sale yet.")
    seller = ann.open_tab("/cars/{car}")
    expect seller.is_visible("Taken down by staff.") and not seller.is_visible("Edit")
    expect ann.send(Server.listings.set_paused(car, false)) fails e
      and e.message == "Staff have taken this listing down."
  })
}

test "one member can't flood the board" with scenarios {
  play(() => {
    (ann, adding) = (joined("ann"), Server.listings.add(prado()))
    for _ in 0..25 { _ = ann.send(adding) }
    expect ann.send(adding) fails e and e.message == "One account can list up to 25 cars."
    _ = joined("bo").send(adding)
  })
}
