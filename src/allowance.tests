// How much one account may send in a day, over all cars together.
import server/scenarios { TestClient }
import ./account { joined }
import ./listings { prado }
import ./main { play }
import ./negotiations { offer }

// Each seller lists as many as they may.
fn list_cars(count: Int) -> List<(TestClient, Text)> {
  sellers = List.filled_by(count.ceil_div(25), i => joined("seller{i}"))
  List.filled_by(
    count,
    i => (copy sellers[i / 25], sellers[i / 25].send(Server.listings.add(prado()))),
  )
}

test "one account can't make an offer on every car" with scenarios {
  play(() => {
    (cars, bo) = (list_cars(101), joined("bo"))
    for (_, car) in cars[..100] { _ = offer(bo, car, 90_000, 25) }
    expect offer(bo, cars[100].1, 90_000, 25) fails e and e.message.contains("100 offers")
  })
}

test "one account can't fill every negotiation with messages" with scenarios {
  play(() => {
    bo = joined("bo")
    talks = list_cars(7).map(((_, car)) => offer(bo, car, 90_000, 25))
    for talk in talks[..6] {
      for _ in 0..50 { talk.write("Hello?") }
    }

    expect talks[6].write("Hello?") fails e and e.message.contains("300 messages")
  })
}
