// How much one account may send in a day, over all cars together.
import calls { Seen }
import random
import tasks
import server/backend
import server/saved_state
import server/scenarios { TestClient, checkpoint, kill, start, stored_rows, wait }
import ../share/calendar { march }
import ../share/moves { MoveKind }
import ../share/pricing { terms }
import ./account { joined }
import ./chat
import ./listings { prado }
import ./main { play }
import ./negotiations { as_listed, offer }
import ./state { Listing, State }

// Each seller lists as many as they may.
fn list_cars(count: Int) -> List<(TestClient, Text)> {
  sellers = List.filled_by(count.ceil_div(25), i => joined("seller{i}"))
  List.filled_by(
    count,
    i => (copy sellers[i / 25], sellers[i / 25].send(Server.listings.add(prado()))),
  )
}

test "one account can't make an offer on every car" with scenarios {
  play(() => {
    (cars, bo) = (list_cars(101), joined("bo"))
    for (_, car) in cars[..100] { _ = offer(bo, car, 90_000, 25) }
    expect offer(bo, cars[100].1, 90_000, 25) fails e and e.message.contains("100 offers")
  })
}

test "one account can't fill every negotiation with messages" with scenarios {
  play(() => {
    bo = joined("bo")
    talks = list_cars(7).map(((_, car)) => offer(bo, car, 90_000, 25))
    for talk in talks[..6] {
      for _ in 0..50 { talk.write("Hello?") }
    }

    expect talks[6].write("Hello?") fails e and e.message.contains("300 messages")
  })
}

test "the limit on offers stops nothing else, mails nobody, and ends after 24 hours"
    with scenarios {
  set_time_limit(2m)
  play(() => {
    (cars, bo) = (list_cars(101), joined("bo"))
    talks = cars[..99].map(((_, car)) => offer(bo, car, 90_000, 25))
    talks[1].seen_by(cars[1].0).propose(91_000, 25)
    talks[0].propose(90_500, 25)
    wait(1m)
    kill()
    start([])

    (since, rows) = (checkpoint(), stored_rows("sends") + stored_rows("negotiations"))
    refusal =
      "One account can send up to 100 offers and counteroffers in 24 hours. Try again later."
    expect offer(bo, cars[99].1, 90_000, 25) fails e and e.message == refusal
    expect talks[1].propose(90_500, 25) fails e and e.message == refusal
    wait(1m)
    expect since.outgoing_calls("MAIL").is_empty()
    expect stored_rows("sends") + stored_rows("negotiations") == rows

    for kind in [MoveKind.accept, MoveKind.call_off] { talks[1].decide(kind) }
    talks[2].decide(:withdraw)
    talks[3].write("Any news?")
    _ = offer(joined("cy"), cars[99].1, 90_000, 25)
    wait(24h - 3m)
    expect offer(bo, cars[99].1, 90_000, 25) fails e and e.message == refusal
    wait(2m)
    _ = offer(bo, cars[99].1, 90_000, 25)
  })
}

test "of three offers that are sent at once, only as many are saved as the limit has room for"
    with scenarios {
  set_time_limit(2m)
  play(() => {
    (cars, bo) = (list_cars(8), joined("bo"))
    talks = cars[..5].map(((_, car)) => offer(bo, car, 90_000, 25))
    for i in 5..99 { talks[i % 5].propose(90_000, 25) }
    racing = cars[5..].map(
      ((_, car)) => bo.new_call(Server.negotiations.open(car, as_listed(), terms(90_000, 25)))
    )
    replies = tasks.map_index(3, i => racing[i].send())
    expect replies.map(reply => reply.status()).sorted() == [200, 400, 400]
  })
}

// ## Random floods

data Send { sender: Text, car_id: Text, buyer_id: Text, is_offer: Bool, at: Moment }

// Returns what the refusal has to say, or none if there mustn't be one.
fn limit_reached(saved: [Send], next: Send) -> Text? {
  own = saved.filter(
    it => it.sender == next.sender and it.is_offer == next.is_offer and next.at < it.at + 24h
  )
  here = own.count(it => it.car_id == next.car_id and it.buyer_id == next.buyer_id)
  if next.is_offer {
    if here >= 20 { return "20 offers" }
    if own.size >= 100 { return "100 offers" }
  } else {
    if here >= 50 { return "50 messages" }
    if own.size >= 300 { return "300 messages" }
  }

  none
}

// Returns the State that the mutation would save.
fn after_sending(before: State, next: Send) -> State {
  Send { sender, car_id, buyer_id, is_offer, at } = next
  var db = copy before, tx = saved_state.fake_tx(sender, at)
  if not is_offer {
    chat.send(edit db, edit tx, car_id, buyer_id, "Hello?")
  } else if db.negotiations.has((car_id, buyer_id)) {
    summary = listings.one(backend.fake_user(buyer_id), db, at, car_id).my_negotiation else never
    negotiations.propose(edit db, edit tx, Seen.of(summary.position), terms(90_000, 25))
  } else {
    negotiations.open(edit db, edit tx, car_id, as_listed(), terms(90_000, 25))
  }

  saved_state.run_rules(before, db, edit tx)
  expect tx.broken_rule is none
  db
}

test "in any 24 hours an account sends just what its limits allow, as a buyer and a seller together" (
  seed: u32,
) {
  set_time_limit(2m)
  var db = State {}, saved = List<Send>(), rng = random.new(seed), at = march(1).start_of_day()
  people: List<Text> = ["ann", "bo"]
  for i in 0..10 {
    db.listings.insert("{i}", Listing { seller_id: people[i % 2], advert: prado() })
  }

  for step in 0..1_500 {
    // Once the limits have been reached, the time goes to where an old send is about to stop
    // counting.
    oldest = saved.first_where(it => at < it.at + 24h)
    at = if step > 900 and oldest is some(first) and rng.chance(0.1) {
      first.at + 24h - Duration.from_ms(rng.below(2))
    } else {
      at + Duration.from_ms(rng.below(2) * rng.below(1_000))
    }

    car = if rng.chance(0.2) { 0 } else { rng.below(10) }
    (car_id, buyer_id) = ("{car}", copy people[1 - car % 2])
    is_first = not db.negotiations.has((car_id, buyer_id))
    sender = if is_first {
      copy buyer_id
    } else {
      copy people[if rng.chance(0.8) { 0 } else { 1 }]
    }

    next = Send { sender, car_id, buyer_id, is_offer: is_first or rng.chance(0.3), at }
    if limit_reached(saved, next) is some(limit) {
      expect after_sending(db, next) fails e and "{e}".contains(limit)
    } else {
      db = after_sending(db, next)
      saved.push(next)
    }
  }
}
