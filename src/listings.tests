import server/scenarios { anonymous, kill, start, stored_rows, wait }
import ../share/calendar { march }
import ../share/cars { Car }
import ../share/pricing { Departure }
import ./account { joined }
import ./main { play }

// Most tests sell this car. Its seller flies on 28 March, and would rent for AED 150 a day.
pub fn prado() -> Advert {
  Advert {
    car: Car { make: "Toyota", model: "Prado", year: 2019, kilometers: 86_000, body: :suv },
    area: "Dubai Marina",
    description: "One owner, and serviced by the dealer.",
    asking_price: 95_000,
    departure: Departure { flight: march(28), last_safe_day: march(25), daily_rental: 150 },
  }
}

test "a car is listed once, even if it's sent again after the server is killed" with scenarios {
  play(() => {
    same_call = joined("ann").with_header("idempotency-key", "k1")
    id = same_call.send(Server.listings.add(prado()))
    kill()
    start([])
    expect same_call.send(Server.listings.add(prado())) == id
    expect stored_rows("listings").size == 1
    expect anonymous().send(Server.listings.add(prado())) fails e and e.kind is :signed_out
  })
}

test "a listing's dates have to make sense" with scenarios {
  play(() => {
    ann = joined("ann")
    call = Server.listings.add(prado())
    expect ann.post(call.path, call.body.replace("2027-03-25", "2027-03-29"))
      .contains("can't be after the flight")
    expect ann.post(call.path, call.body.replace("2027-03-28", "2028-03-28"))
      .contains("less than a year away")
    expect ann.post(call.path, call.body.replace("2019", "2029")).contains("hasn't come yet")
    wait(24h * 25)
    expect joined("bo").send(call) fails e and e.message == "That day has already passed."
  })
}
