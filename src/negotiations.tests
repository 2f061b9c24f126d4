// These scenes call the server directly, as anyone could.
import calls { Edit, ExportCall }
import tasks
import test_tabs { BrowserTab, css }
import server/scenarios { TestClient, anonymous, kill, start, wait }
import ../share/calendar { march }
import ../share/moves { MessageText }
import ../share/pricing { Price, terms }
import ./account { joined, signed_in }
import ./board { Search }
import ./listings { prado }
import ./main { play }
import ./ranking

// One side of a negotiation.
pub data Party { client: TestClient, car_id: Text, buyer_id: Text }

// Returns Ann, and the id of the Prado that she has listed.
pub fn anns_prado() -> (TestClient, Text) {
  ann = joined("ann")
  (ann, ann.send(Server.listings.add(prado())))
}

// What a screen has if it shows the Prado as it was first listed.
pub fn as_listed(is_backup: Bool = false) -> Seen<Showing> {
  Seen.of(Showing { car: prado().car, revision: 0, is_backup })
}

// Has someone join, and make an offer for a day in March.
pub fn bidder(name: Str, car_id: Str, price: Price, day: Int) -> Party {
  offer(joined(name), car_id, price, day)
}

pub fn offer(
  client: TestClient,
  car_id: Str,
  price: Price,
  day: Int,
  seen: Seen<Showing> = as_listed(),
) -> Party {
  client.send(Server.negotiations.open(car_id, seen, terms(price, day)))
  summary = client.send(Server.listings.one(car_id)).my_negotiation else panic("they've offered")
  Party { client, car_id, buyer_id: summary.position.buyer_id }
}

pub fn Party.seen_by(self, client: TestClient) -> Party { Party { ..self, client } }

pub fn Party.open_tab(self) -> BrowserTab { @client.open_tab("/cars/{@car_id}/offers/{@buyer_id}") }

pub fn Party.thread(self) -> Thread { @client.send(Server.negotiations.thread(@car_id, @buyer_id)) }

pub fn Party.stage(self) -> Stage { @thread().summary.stage }

pub fn Party.seen(self) -> Seen<Position> { Seen.of(@thread().summary.position) }

pub fn Party.propose(self, price: Price, day: Int) {
  @client.send(Server.negotiations.propose(@seen(), terms(price, day)))
}

pub fn Party.write(self, text: MessageText) {
  @client.send(Server.chat.send(@car_id, @buyer_id, text))
}

// The call that their screen would make now, which a test can send later.
pub fn Party.deciding(self, kind: MoveKind) -> ExportCall<()> {
  Server.negotiations.decide(@seen(), kind)
}

pub fn Party.decide(self, kind: MoveKind) { @client.send(@deciding(kind)) }

test "only the newest counteroffer can be accepted, even if it repeats an older one"
    with scenarios {
  play(() => {
    (ann, car) = anns_prado()
    bo = bidder("bo", car, 92_000, 5)
    bo.seen_by(ann).propose(89_750, 20)
    accept_first = bo.deciding(:accept)
    bo.seen_by(ann).propose(each(91_000, 89_750), 20)
    expect bo.client.send(accept_first) fails e and e.message == moved_on
    expect bo.seen_by(ann).decide(:accept) fails e
      and e.message == "You can't answer your own offer."
    bo.decide(:accept)
    expect bo.stage() is :agreed and ann.send(Server.board.find(Search {})).total == 0
  })
}

test "a handover has to be between today and the last safe day" with scenarios {
  play(() => {
    (ann, car) = anns_prado()
    too_late = "That's too late for the paperwork. The last safe day is Thu 25 Mar."
    expect bidder("cy", car, 99_000, 26) fails e and e.message == too_late
    bo = bidder("bo", car, 92_000, 25)
    expect bo.propose(92_000, 26) fails e and e.message == too_late
    expect bo.seen_by(ann).propose(92_000, 26) fails e and e.message == too_late
    expect bo.seen_by(ann).propose(92_000, 24) fails e and e.message.contains("before Thu 25 Mar")

    bo.propose(92_000, 1)
    wait(12h)
    expect bo.propose(93_000, 1) fails e and e.message == "That day has already passed."
    expect bo.seen_by(ann).decide(:accept) fails e
      and e.message == "That offer's handover day has passed."
    expect bo.decide(:propose) fails e and e.message == "An offer needs a price and a day."
  })
}

test "nobody else can read a negotiation or move in it, not even an admin" with scenarios {
  play(() => {
    (_, car) = anns_prado()
    (bo, rival) = (bidder("bo", car, 92_000, 5), bidder("cy", car, 90_000, 9))
    for stranger in [rival.client, signed_in("admin")] {
      expect bo.seen_by(stranger).thread() fails e and e.kind is :not_found
      expect stranger.send(bo.deciding(:accept)) fails e and e.kind is :not_found
      expect stranger.send(Server.negotiations.propose(bo.seen(), terms(1, 5))) fails e
        and e.kind is :not_found
    }

    expect bo.seen_by(anonymous()).thread() fails e and e.kind is :signed_out
  })
}

test "a buyer opens one negotiation on a car, and its seller none" with scenarios {
  play(() => {
    (ann, car) = anns_prado()
    opening = Server.negotiations.open(car, as_listed(), terms(90_000, 9))
    expect ann.send(opening) fails e and e.message == "You can't make an offer on your own car."
    expect bidder("bo", car, 92_000, 5).client.send(opening) fails e
      and e.message == "You've already made an offer on this car."
  })
}

test "of three buyers who accept at once, exactly one gets the car" with scenarios {
  play(() => {
    (ann, car) = anns_prado()
    buyers = ["bo", "cy", "di"].map(name => bidder(name, car, 90_000, 5))
    for buyer in buyers { buyer.seen_by(ann).propose(89_000, 20) }
    accepts = buyers.map(buyer => buyer.client.new_call(buyer.deciding(:accept)))
    replies = simulate(only: [], () => tasks.map_index(3, i => accepts[i].send()))
    expect replies.count(reply => reply.contains("promised to another buyer")) == 2
    expect buyers.count(buyer => buyer.stage() is :agreed) == 1
  })
}

test "of an acceptance and a newer counteroffer that are sent at once, exactly one is saved"
    with scenarios {
  play(() => {
    (ann, car) = anns_prado()
    bo = bidder("bo", car, 92_000, 5)
    bo.seen_by(ann).propose(89_750, 20)
    racing = [
      bo.client.new_call(bo.deciding(:accept)),
      ann.new_call(Server.negotiations.propose(bo.seen(), terms(99_000, 20))),
    ]

    replies = simulate(only: [], () => tasks.map_index(2, i => racing[i].send()))
    expect replies.count(reply => reply.contains(moved_on)) == 1
    summary = bo.thread().summary
    expect (summary.stage, summary.latest.terms)
      == if replies[0].status() == 200 {
        (Stage.agreed, terms(89_750, 20))
      } else {
        (Stage.countered, terms(99_000, 20))
      }
  })
}

test "an acceptance is saved once, even if the server crashes or its disk fails" with scenarios {
  play(() => {
    (ann, car) = anns_prado()
    bo = bidder("bo", car, 92_000, 5)
    (same_call, accept) = (ann.with_header("idempotency-key", "k1"), bo.deciding(:accept))
    _ = simulate(() => same_call.post_call(accept))
    same_call.send(accept)
    kill()
    start([])
    expect bo.thread().entries.map(entry => entry.text)
      == ["Offered AED 92,000 on Fri 5 Mar", "Accepted AED 92,000 on Fri 5 Mar"]
    expect ann.send(Server.board.find(Search {})).total == 0
  })
}

test "after a deal is called off, other buyers aren't held to their old offers" with scenarios {
  play(() => {
    (ann, car) = anns_prado()
    (bo, cy) = (bidder("bo", car, 92_000, 5), bidder("cy", car, 90_000, 9))
    bo.seen_by(ann).decide(:accept)
    cheaper = Edit.of(prado(), Advert { ..prado(), asking_price: 1 })
    expect ann.send(Server.listings.update(car, cheaper)) fails e
      and e.message.contains("promised to a buyer")

    bo.decide(:call_off)
    expect ann.send(Server.board.find(Search {})).total == 1
    expect cy.seen_by(ann).decide(:accept) fails e
      and e.message == "The listing has changed since that offer."
    cy.seen_by(ann).propose(90_000, 9)
    cy.decide(:accept)
  })
}

test "a seller can't swap the car under an offer, or under a screen that's open" with scenarios {
  play(() => {
    (ann, car) = anns_prado()
    bo = bidder("bo", car, 92_000, 5)
    var worn = prado()
    worn.car.kilometers = 286_000
    _ = ann.send(Server.listings.update(car, Edit.of(prado(), worn), warned_of: 1))
    expect bo.seen_by(ann).decide(:accept) fails e
      and e.message == "The listing has changed since that offer."
    expect bidder("cy", car, 92_000, 5) fails e and e.code == "changed_elsewhere"
  })
}

test "an earlier last safe day rules out just the offers that come after it" with scenarios {
  play(() => {
    (ann, car) = anns_prado()
    (bo, cy) = (bidder("bo", car, 92_000, 11), bidder("cy", car, 90_000, 10))
    move_last_safe_day(ann, car, from: 25, to: 10)
    expect bo.seen_by(ann).decide(:accept) fails e
      and e.message == "That handover is now after the last safe day."
    cy.seen_by(ann).decide(:accept)
  })
}

// Moves the Prado's last safe day, from one day in March to another.
pub fn move_last_safe_day(seller: TestClient, car_id: Str, from: Int, to: Int) {
  var was = prado(), now = prado()
  was.departure.last_safe_day = march(from)
  now.departure.last_safe_day = march(to)
  _ = seller.send(Server.listings.update(car_id, Edit.of(was, now)))
}

test "a proposal lapses when its car leaves the board by date, even if the car comes back"
    with scenarios {
  play(() => {
    (ann, car) = anns_prado()
    (bo, cy) = (bidder("bo", car, 92_000, 25), bidder("cy", car, 90_000, 9))
    cy.seen_by(ann).propose(89_000, 20)
    move_last_safe_day(ann, car, from: 25, to: 3)
    wait(24h * each(3, 6))
    expect bo.stage() is :off_board
    move_last_safe_day(ann, car, from: 3, to: 25)
    for answerer in [bo.seen_by(ann), cy] {
      expect answerer.decide(:accept) fails e
        and e.message == "The listing has changed since that offer."
    }

    expect ann.send(Server.ranking.for_car(car)).ranked.is_empty()
    bo.propose(92_000, 25)
    bo.seen_by(ann).decide(:accept)
  })
}

test "an offer stands if the last safe day is moved back before the car leaves the board"
    with scenarios {
  play(() => {
    (ann, car) = anns_prado()
    bo = bidder("bo", car, 92_000, 25)
    move_last_safe_day(ann, car, from: 25, to: 3)
    wait(48h + 10h + 50m)  // It's ten to midnight on 3 March in Dubai.
    move_last_safe_day(ann, car, from: 3, to: 25)
    bo.seen_by(ann).decide(:accept)
  })
}

test "a buyer can withdraw an offer that's too late, so that it doesn't stand again"
    with scenarios, test_tabs {
  play(() => {
    (ann, car) = anns_prado()
    bo = bidder("bo", car, 92_000, 25)
    move_last_safe_day(ann, car, from: 25, to: 3)
    expect bo.open_tab().texts(css(".decisions button")) == ["Withdraw"]
    bo.decide(:withdraw)
    move_last_safe_day(ann, car, from: 3, to: 25)
    expect bo.seen_by(ann).decide(:accept) fails e and e.message == "That offer is no longer open."
  })
}
