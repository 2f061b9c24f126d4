import calls { Edit }
import server/access_test { Customer }
import server/scenarios { TestClient, anonymous, wait }
import server/two_worlds
import ../share/cars { Advert }
import ../share/moves { MoveKind }
import ../share/pricing { terms }
import ./account { joined, signed_in }
import ./backups { backup }
import ./departures { leaving }
import ./listings { prado }
import ./main { play }
import ./negotiations { anns_prado, as_listed, bidder, offer }
import ./people { invited }
import ./photos { adding_photo }
import ./chat

// This fails if a user can see or change what's another's, or use what's only for staff. It finds
// each export by itself, even one that's added later. If the app is meant to share
// something, list that here.
test "each route keeps users apart" with scenarios {
  set_time_limit(5m)
  access_test.run(play, set_up_users, [
    :shared("/_calls/account/join"),
    :shared("/_calls/reset/*"),
    :shared("/_calls/board/find"),
    :shared("/_calls/listings/one"),
    :shared("/_calls/negotiations/open"),
    :shared("GET /photos/:car_id/:id"),
  ])
}

// The test above lets a `:shared` route send anything. This one plays a scene twice, changing only
// a secret, and fails if any route then sends an outsider something different.
test "only staff can tell what a member's email address is" with scenarios {
  set_time_limit(5m)
  two_worlds.run(play, worlds => {
    (admin, (bo, _)) = (signed_in("admin"), invited("bo"))
    _ = worlds.secretly_either(
      owner: admin,
      outsiders: [bo, anonymous()],
      () => admin.post_call(Server.people.invite("Ann", "ann@example.com", :member)),
      () => admin.post_call(Server.people.invite("Ann", "amy@example.com", :member)),
    )

    trade(bo, helper: admin)
  })
}

test "a rival, an onlooker and an admin can't tell that Bo is negotiating" with scenarios {
  set_time_limit(10m)
  two_worlds.run(play, worlds => {
    ((ann, car), (bo, bos_id)) = (anns_prado(), invited("bo"))
    (rival, onlooker) = (bidder("cy", car, 90_000, 9), joined("di"))
    admin = signed_in("admin")
    opening = Server.negotiations.open(car, as_listed(), terms(92_000, 5))
    _ = worlds.secretly(
      owner: ann,
      outsiders: [rival.client, onlooker, admin],
      () => bo.post_call(opening),
    )

    for outsider in [rival.client, onlooker, admin] { pry(outsider, car, bos_id) }
    onlooker.send(opening)
    rival.propose(91_000, 12)
    rival.decide(:withdraw)
    _ = list_with_photo(onlooker, "di")
    trade(onlooker, helper: rival.client)

    // In one world, this deal ends Bo's offer.
    rival.propose(91_000, 12)
    rival.seen_by(ann).propose(92_000, 12)
    for kind in [MoveKind.accept, MoveKind.call_off] { rival.decide(kind) }
    for is_disabled in [true, false] { admin.send(Server.people.set_disabled(bos_id, is_disabled)) }
  })
}

test "a rival can't tell what Bo and the seller have said" with scenarios {
  set_time_limit(10m)
  two_worlds.run(play, worlds => {
    (ann, car) = anns_prado()
    (bo, rival) = (bidder("bo", car, 92_000, 5), offer(invited("cy").0, car, 90_000, 9))
    (seen, accept) = (bo.seen(), bo.deciding(:accept))
    _ = worlds.secretly_either(
      owner: bo.client,
      outsiders: [rival.client],
      () => ann.post_call(Server.negotiations.propose(seen, terms(89_750, 20))),
      () => ann.post_call(Server.chat.send(car, bo.buyer_id, "Come on Saturday.")),
    )

    pry(rival.client, car, bo.buyer_id)

    // Only in one world is this a right guess at where the negotiation stands.
    expect rival.client.send(accept) fails e and e.kind is :not_found
    rival.propose(91_000, 12)
    rival.decide(:withdraw)
    trade(rival.client, helper: ann)
  })
}

test "a rival can't tell whose offer was accepted" with scenarios {
  set_time_limit(10m)
  two_worlds.run(play, worlds => {
    (ann, car) = anns_prado()
    (bo, di) = (bidder("bo", car, 92_000, 5), bidder("di", car, 93_000, 7))
    rival = offer(invited("cy").0, car, 90_000, 9)
    rival.seen_by(ann).propose(91_000, 20)
    (accept_bo, accept_di) = (bo.deciding(:accept), di.deciding(:accept))
    _ = worlds.secretly_either(
      owner: ann,
      outsiders: [rival.client],
      () => ann.post_call(accept_bo),
      () => ann.post_call(accept_di),
    )

    expect rival.decide(:accept) fails e
      and e.message == "The car has been promised to another buyer."
    for buyer in [bo, di] { pry(rival.client, car, buyer.buyer_id) }
    trade(rival.client, helper: ann)
  })
}

test "the deal's buyer can't tell whether any backup exists, even by ending the deal"
    with scenarios {
  set_time_limit(10m)
  ending = each(MoveKind.call_off, MoveKind.complete)
  two_worlds.run(play, worlds => {
    (ann, car) = anns_prado()
    (bilal, (dina, dinas_id)) = (offer(invited("bilal").0, car, 92_000, 1), invited("dina"))
    for kind in [MoveKind.accept, MoveKind.confirm] { bilal.seen_by(ann).decide(kind) }
    ann.send(Server.backups.turn_on(car))
    _ = worlds.secretly(
      owner: ann,
      outsiders: [bilal.client],
      () => dina.post_call(
        Server.negotiations.open(car, as_listed(is_backup: true), terms(89_500, 10))
      ),
    )

    move_flight(ann, car)
    pry(bilal.client, car, dinas_id)
    _ = (bilal.thread(), bilal.client.send(Server.listings.one(car)))
    bilal.decide(ending)
    trade(bilal.client, helper: ann)
  })
}

test "a backup's buyer can't tell that the deal is overdue, or that its buyer has confirmed"
    with scenarios {
  set_time_limit(10m)
  two_worlds.run(play, worlds => {
    (ann, car) = anns_prado()
    bilal = bidder("bilal", car, 92_000, 1)
    bilal.seen_by(ann).decide(:accept)
    ann.send(Server.backups.turn_on(car))
    chen = backup(invited("chen").0, car, 88_000, 25)
    wait(24h)
    confirm = bilal.deciding(:confirm)
    _ = worlds.secretly(owner: ann, outsiders: [chen.client], () => bilal.client.post_call(confirm))
    move_flight(ann, car)
    pry(chen.client, car, bilal.buyer_id)
    chen.propose(88_500, 25)
    chen.decide(:withdraw)
    trade(chen.client, helper: ann, today: 2)
  })
}

// Returns the id of a car that has `name` in its advert.
fn list_with_photo(seller: TestClient, name: Str) -> Text {
  car = seller.send(Server.listings.add(prado()))
  _ = seller.send(Server.listings.update(car, Edit.of(prado(), Advert { ..prado(), area: name })))
  seller.send(adding_photo(car))
  car
}

fn move_flight(seller: TestClient, car_id: Str) {
  later = Advert { ..prado(), departure: leaving(31, 29) }
  _ = seller.send(Server.listings.update(car_id, Edit.of(prado(), later)))
}

// Once it's sold, only its seller and its buyer can read this car's advert.
fn sell_outright(seller: TestClient, buyer: TestClient, name: Str) {
  car = seller.send(Server.listings.add(Advert { ..prado(), description: "Sold to {name}." }))
  deal = offer(buyer, car, 92_000, 1).seen_by(seller)
  for kind in [MoveKind.accept, MoveKind.confirm] { deal.decide(kind) }
  deal.seen_by(buyer).decide(:complete)
}

// Asks for someone else's negotiation by its address, on both of the routes that take two ids.
fn pry(outsider: TestClient, car_id: Str, buyer_id: Str) {
  expect outsider.send(Server.negotiations.thread(car_id, buyer_id)) fails e
    and e.kind is :not_found
  expect outsider.get("/photos/{car_id}/{buyer_id}").status() == 404
}

// Has a member make every kind of write, with arguments that work. They sell a car to `helper`, and
// then buy one back.
fn trade(member: TestClient, helper: TestClient, today: Int = 1) {
  for (seller, buyer) in [(member, helper), (helper, member)] {
    car = list_with_photo(seller, "JLT")
    party = offer(buyer, car, 90_000, today)
    party.seen_by(seller).propose(91_000, today)
    party.decide(:accept)
    for call in [Server.backups.turn_on(car), Server.backups.turn_off(car)] { seller.send(call) }
    party.seen_by(seller).decide(:confirm)
    party.decide(:complete)
  }
}

// List what a lower role may use after `except`, so that a route that's added later is refused too.
const only_for_admins = """
  /_calls/people/* except /_calls/people/list /_calls/people/invite /_calls/people/withdraw
  /_calls/people/set_disabled
  """

// This is called for each of two sellers, with a buyer of their own, on one server. If the test
// can't make an export work, it prints a line to add here, and a release waits for that.
fn set_up_users(name: Str) -> Customer {
  (user, signed_out, admin) = (joined(name), joined("old-{name}"), signed_in("admin"))
  expect signed_out.post("/_calls/sign_out", "").status() == 204
  ((clerk, _), (leaver, leaver_id)) =
    (invited("clerk-{name}", :staff), invited("left-{name}", :staff))
  car = list_with_photo(user, name)
  buyer = bidder("buyer-{name}", car, 92_000, 5)
  buyer.decide(:withdraw)
  buyer.propose(92_000, 5)
  buyer.seen_by(user).decide(:decline)
  buyer.propose(92_000, 5)
  buyer.seen_by(user).decide(:accept)
  for call in [Server.backups.turn_on(car), Server.backups.turn_off(car)] { user.send(call) }
  buyer.decide(:call_off)
  buyer.propose(92_000, 5)
  buyer.seen_by(user).propose(90_000, 20)
  sell_outright(buyer.client, user, name)
  buyer.client.send(Server.chat.send(car, buyer.buyer_id, "Hello, {name}."))
  Customer {
    people: [user, buyer.client],
    staff: [copy admin, copy clerk],  // They may see every user's data.
    staff_only: ["/_calls/people/*", "/_calls/listings/take_down"],
    refused: [(signed_out, "/_calls/account/my_name"), (clerk, only_for_admins)],
    leavers: [(leaver, admin.new_call(Server.people.set_disabled(leaver_id, true)))],
  }
}
