// Backup offers on a promised car. These scenes call the server directly.
import calls { Edit }
import tasks
import server/scenarios { TestClient, wait }
import ../share/cars { Advert }
import ../share/pricing { Price, terms }
import ./account { joined, signed_in }
import ./activity
import ./board { Search }
import ./handovers { waiting_for }
import ./listings { prado }
import ./main { play }
import ./negotiations { Party, anns_prado, as_listed, bidder, offer }
import ./people { set_disabled_by_name }
import ./photos { adding_photo }
import ./ranking

pub data Promise { ann: TestClient, car: Text, bilal: Party, chen: Party }

// Ann has accepted Bilal's offer for the 20th, which leaves her 90,800, and Chen's has lapsed.
pub fn promised_prado() -> Promise {
  (ann, car) = anns_prado()
  (bilal, chen) = (bidder("bilal", car, 92_000, 20), bidder("chen", car, 88_000, 25))
  bilal.seen_by(ann).decide(:accept)
  Promise { ann, car, bilal, chen }
}

// Turns backups on, and has Chen and Dina make theirs. Returns Dina.
pub fn Promise.line_up_backups(self) -> Party {
  @turn_on()
  @chen.propose(88_000, 25)
  backup(joined("dina"), @car, 89_500, 10)
}

pub fn backup(client: TestClient, car_id: Str, price: Price, day: Int) -> Party {
  offer(client, car_id, price, day, seen: as_listed(is_backup: true))
}

pub fn Promise.turn_on(self) { @ann.send(Server.backups.turn_on(@car)) }

pub fn Promise.turn_off(self, warned_of: Int) {
  @ann.send(Server.backups.turn_off(@car, warned_of))
}

pub fn Promise.is_on_board(self) -> Bool { @ann.send(Server.board.find(Search {})).total == 1 }

// Each ranked buyer, and what their offer leaves.
pub fn Promise.ranked(self) -> List<(Text, Int)> {
  @ann.send(Server.ranking.for_car(@car)).ranked
    .map(it => (it.other_name, it.advert.departure.value_of(it.offer)))
}

const promised_to_another = "The car has been promised to another buyer."
const only_a_backup = "A backup can't be accepted unless the deal is called off."

test "a promised car takes offers only once backups are on, and they wait for nobody"
    with scenarios {
  play(() => {
    deal = promised_prado()
    expect not deal.is_on_board()
    expect deal.chen.propose(88_000, 25) fails e and e.message == promised_to_another
    deal.turn_on()
    expect deal.is_on_board() and deal.ranked().is_empty() and deal.chen.stage() is :outdated

    dina = deal.line_up_backups()
    expect deal.ranked() == [("chen", 87_550), ("dina", 86_800)]
    sale = deal.ann.send(Server.activity.selling())[0]
    expect (sale.kept, sale.open_offers) == (some(90_800), 0)
    dina.seen_by(deal.ann).propose(87_250, 25)
    expect waiting_for(deal.ann, dina.client) == (0, 0)
  })
}

test "no backup displaces the deal, even a better one, and the listing stays frozen"
    with scenarios {
  play(() => {
    deal = promised_prado()
    dina = deal.line_up_backups()
    deal.chen.propose(92_000, 25)
    dina.seen_by(deal.ann).propose(87_250, 25)
    for answerer in [deal.chen.seen_by(deal.ann), dina] {
      expect answerer.decide(:accept) fails e and e.message == only_a_backup
    }

    frozen = "The car is promised to a buyer, so its listing can't change."
    cheaper = Edit.of(prado(), Advert { ..prado(), asking_price: 1 })
    expect deal.ann.send(Server.listings.update(deal.car, cheaper)) fails e and e.message == frozen
    expect deal.ann.send(adding_photo(deal.car)) fails e and e.message == frozen
    expect deal.ann.send(Server.listings.set_paused(deal.car, true)) fails e and e.message == frozen
  })
}

test "neither side of the deal makes a backup, and nor does a screen that showed the car for sale"
    with scenarios {
  play(() => {
    (ann, car) = anns_prado()
    (bilal, chen) = (bidder("bilal", car, 92_000, 20), bidder("chen", car, 88_000, 25))
    again = Server.negotiations.propose(chen.seen(), terms(88_000, 25))
    bilal.seen_by(ann).decide(:accept)
    call_off = bilal.deciding(:call_off)
    ann.send(Server.backups.turn_on(car))
    expect chen.client.send(again) fails e and e.code == "changed_elsewhere"
    expect bidder("erin", car, 88_000, 25) fails e and e.code == "changed_elsewhere"
    expect bilal.propose(93_000, 25) fails e and e.message == "You've already agreed on a deal."
    expect backup(bilal.client, car, 93_000, 25) fails e and e.message.contains("already made")
    expect backup(ann, car, 93_000, 25) fails e and e.message.contains("your own car")

    // Or a seller could stop him calling off, by turning backups on and off.
    bilal.client.send(call_off)
  })
}

test "backups that were turned off never return" with scenarios {
  play(() => {
    deal = promised_prado()
    dina = deal.line_up_backups()
    expect deal.turn_off(warned_of: 1) fails e and e.message.contains("2 offers will lapse")
    deal.turn_off(warned_of: 2)
    expect not deal.is_on_board() and deal.chen.stage() is :sold
    if each(true, false) { deal.turn_on() }
    expect deal.ranked().is_empty()
    deal.bilal.decide(:call_off)
    for buyer in [deal.chen, dina] {
      expect buyer.seen_by(deal.ann).decide(:accept) fails e
        and e.message == "The listing has changed since that offer."
    }
  })
}

test "backups end when the handover is final, and not at its first confirmation" with scenarios {
  play(() => {
    deal = promised_prado()
    _ = deal.line_up_backups()
    wait(24h * 19)
    expect deal.bilal.stage() is :agreed and waiting_for(deal.ann, deal.bilal.client) == (0, 0)
    wait(24h)
    expect deal.bilal.stage() is :overdue and waiting_for(deal.ann, deal.bilal.client) == (1, 1)
    (first, second) =
      each((deal.bilal, deal.bilal.seen_by(deal.ann)), (deal.bilal.seen_by(deal.ann), deal.bilal))
    first.decide(:confirm)
    expect waiting_for(deal.ann, deal.bilal.client)
      == if first.thread().summary.side is :buyer { (1, 0) } else { (0, 1) }
    expect deal.is_on_board() and deal.ranked() == [("chen", 87_550)]
    second.decide(:complete)
    expect not deal.is_on_board() and deal.ranked().is_empty() and deal.chen.stage() is :sold
    expect deal.turn_on() fails e and e.message == "The car has already been handed over."
  })
}

test "only its seller turns backups on, during a deal and up to the last safe day" with scenarios {
  play(() => {
    deal = promised_prado()
    for call in [Server.backups.turn_on(deal.car), Server.backups.turn_off(deal.car)] {
      expect deal.bilal.client.send(call) fails e and e.kind is :not_found
    }

    wait(24h * 24 + 10h + 50m)  // It's ten to midnight on 25 March in Dubai.
    deal.turn_on()
    expect deal.is_on_board()
    wait(10m)
    expect not deal.is_on_board() and deal.chen.stage() is :sold
    expect deal.turn_on() fails e and e.message == "The last safe day has passed."
    deal.bilal.decide(:call_off)
    expect deal.turn_on() fails e and e.message == not_promised
    expect deal.turn_off(warned_of: 0) fails e and e.message == not_promised
  })
}

test "a call-off makes backups ordinary, and they lapse for good at the next deal" with scenarios {
  play(() => {
    deal = promised_prado()
    dina = deal.line_up_backups()
    dina.seen_by(deal.ann).propose(87_250, 25)
    each(deal.bilal, deal.bilal.seen_by(deal.ann)).decide(:call_off)
    expect deal.ranked() == [("chen", 87_550), ("dina", 86_800)]
    expect waiting_for(deal.ann, dina.client) == (1, 1)
    dina.decide(:accept)
    expect dina.thread().summary.latest.terms == terms(87_250, 25)
    expect deal.chen.stage() is :sold and not deal.is_on_board()
    if each(true, false) { deal.turn_on() }
    dina.decide(:call_off)
    expect deal.chen.stage() is :outdated and deal.ranked().is_empty()
  })
}

test "an offer that lapsed when the deal began isn't freed with the backups" with scenarios {
  play(() => {
    deal = promised_prado()
    deal.turn_on()
    deal.bilal.decide(:call_off)
    expect deal.chen.seen_by(deal.ann).decide(:accept) fails e
      and e.message == "The listing has changed since that offer."
  })
}

test "of a call-off and a turning off that are sent at once, the first decides a backup's fate"
    with scenarios {
  play(() => {
    deal = promised_prado()
    deal.turn_on()
    deal.chen.propose(88_000, 25)
    racing = [
      deal.bilal.client.new_call(deal.bilal.deciding(:call_off)),
      deal.ann.new_call(Server.backups.turn_off(deal.car, warned_of: 1)),
    ]

    replies = simulate(only: [], () => tasks.map_index(2, i => racing[i].send()))
    expect replies[0].status() == 200
    expect (replies[1].status(), deal.chen.stage()) is (200, :outdated) | (400, :offered)
  })
}

test "a backup that's sent as the deal is called off stands, or is refused" with scenarios {
  play(() => {
    deal = promised_prado()
    deal.turn_on()
    racing = [
      deal.bilal.client.new_call(deal.bilal.deciding(:call_off)),
      deal.chen.client.new_call(Server.negotiations.propose(deal.chen.seen(), terms(88_000, 25))),
    ]

    replies = simulate(only: [], () => tasks.map_index(2, i => racing[i].send()))
    expect replies[0].status() == 200
    expect (replies[1].status(), deal.chen.stage()) is (200, :offered) | (400, :outdated)
  })
}

test "staff can take down a car that's taking backups, and only its deal stays" with scenarios {
  play(() => {
    (deal, admin) = (promised_prado(), signed_in("admin"))
    taking_down = Server.listings.take_down(deal.car)
    frozen = "The car is promised to a buyer, so its listing can't change."
    expect admin.send(taking_down) fails e and e.message == frozen
    dina = deal.line_up_backups()
    set_disabled_by_name(admin, "chen", true)
    expect deal.ranked() == [("dina", 86_800)]

    admin.send(taking_down)
    expect admin.send(taking_down) fails e and e.message == frozen
    expect dina.stage() is :sold and deal.bilal.stage() is :agreed and not deal.is_on_board()
    deal.turn_off(warned_of: 0)
    expect deal.turn_on() fails e and e.message == "Staff have taken this listing down."

    each(deal.bilal, deal.bilal.seen_by(deal.ann)).decide(:call_off)
    expect not deal.is_on_board() and deal.ranked().is_empty()
    expect dina.propose(89_500, 10) fails e and e.message == "The car is no longer on the board."
    expect deal.ann.send(Server.listings.set_paused(deal.car, false)) fails e
      and e.message == "Staff have taken this listing down."
  })
}

test "a disabled seller's car takes no backups, and none returns when she's enabled"
    with scenarios {
  play(() => {
    (deal, admin) = (promised_prado(), signed_in("admin"))
    _ = deal.line_up_backups()
    set_disabled_by_name(admin, "ann", true)
    expect admin.send(Server.board.find(Search {})).total == 0
    expect deal.chen.propose(88_000, 25) fails e and e.message == promised_to_another
    is_called_off = each(true, false)
    if is_called_off { deal.bilal.decide(:call_off) }
    set_disabled_by_name(admin, "ann", false)
    back = Promise { ..deal, ann: signed_in("ann") }
    expect back.is_on_board() and back.ranked().is_empty()
    deal.chen.propose(88_000, 25)
    expect deal.chen.thread().summary.position.showing.is_backup == not is_called_off
  })
}

// All that Chen is sent about the car.
fn chens_replies(deal: Promise) -> List<Text> {
  client = deal.chen.client
  [
    client.post_call(Server.listings.one(deal.car)).body,
    client.post_call(Server.negotiations.thread(deal.car, deal.chen.buyer_id)).body,
    client.post_call(Server.activity.buying()).body,
  ]
}

test "once backups have closed, a bidder can't tell that the deal becomes final" with scenarios {
  play(() => {
    deal = promised_prado()
    _ = deal.line_up_backups()
    if each(true, false) { deal.turn_off(warned_of: 2) }
    wait(24h * 25)
    before = chens_replies(deal)
    deal.bilal.decide(:confirm)
    deal.bilal.seen_by(deal.ann).decide(:complete)
    expect chens_replies(deal) == before
  })
}
