// Changing a promised car's flight, last safe day and daily rental. These scenes call the server
// directly.
import calls { Edit, ExportCall, Seen }
import tasks
import server/saved_state
import server/scenarios { wait }
import ../share/calendar { march }
import ../share/cars { Advert }
import ../share/moves { MoveKind }
import ../share/pricing { DailyRental, Departure, terms }
import ./access
import ./account { joined, signed_in }
import ./activity
import ./backup_mail { mail_from }
import ./backups { Promise, backup, promised_prado }
import ./listings { prado }
import ./main { play }
import ./negotiations { anns_prado, bidder }
import ./state { promised_too_late }

// The days are counted from 1 March, so 36 is 5 April.
pub fn leaving(flight: Int, last_safe_day: Int, daily_rental: DailyRental = 150) -> Departure {
  Departure {
    flight: march(1).plus_days(flight - 1) else never,
    last_safe_day: march(1).plus_days(last_safe_day - 1) else never,
    daily_rental,
  }
}

pub fn advert_of(deal: Promise) -> Advert { deal.ann.send(Server.listings.one(deal.car)).advert }

fn moving(deal: Promise, departure: Departure) -> ExportCall<Advert> {
  advert = advert_of(deal)
  Server.listings.update(deal.car, Edit.of(advert, Advert { ..advert, departure }))
}

pub fn move(deal: Promise, departure: Departure) { _ = deal.ann.send(moving(deal, departure)) }

// What the deal leaves, on Ann's list of sales.
fn kept(deal: Promise) -> Int? { deal.ann.send(Server.activity.selling())[0].kept }

test "a later flight revalues the deal and its backups, and opens the days that were gained"
    with scenarios {
  play(() => {
    deal = promised_prado()
    dina = deal.line_up_backups()
    call_off = deal.bilal.deciding(:call_off)
    everyone: List<Str> = ["ann", "bilal", "chen", "dina"]
    expect mail_from(deal.car, everyone, () => move(deal, leaving(31, 29))).is_empty()
    expect kept(deal) == 90_350 and deal.ranked() == [("chen", 87_100), ("dina", 86_350)]

    erin = joined("erin")
    expect backup(erin, deal.car, 89_000, 30) fails e and e.message.contains("is Mon 29 Mar")
    erins = backup(erin, deal.car, 89_000, 29)
    expect deal.ranked() == [("erin", 88_700), ("chen", 87_100), ("dina", 86_350)]

    deal.bilal.client.send(call_off)
    each(deal.chen, dina, erins).seen_by(deal.ann).decide(:accept)
  })
}

test "a backup that's too late stands again if the days are moved back" with scenarios {
  play(() => {
    deal = promised_prado()
    _ = deal.line_up_backups()
    move(deal, leaving(24, 23))
    expect kept(deal) == 91_400 and deal.ranked() == [("dina", 87_400)]
    expect deal.chen.stage() is :too_late
    is_called_off = each(false, true)
    if is_called_off { deal.bilal.decide(:call_off) }
    move(deal, leaving(28, 25))
    expect deal.ranked() == [("chen", 87_550), ("dina", 86_800)]
    expect deal.chen.seen_by(deal.ann).thread().summary.choices.has(:accept) == is_called_off
  })
}

test "a backup that's too late is gone for good once the car has left the board" with scenarios {
  play(() => {
    deal = promised_prado()
    _ = deal.line_up_backups()
    move(deal, leaving(24, 23))
    wait(24h * 23)
    move(deal, leaving(28, 25))
    expect deal.is_on_board() and deal.chen.stage() is :outdated
  })
}

test "nothing else in a promised car's listing changes, even along with a new flight"
    with scenarios {
  play(() => {
    deal = promised_prado()
    _ = deal.line_up_backups()
    for departure in [prado().departure, leaving(31, 25)] {
      moved = Advert { ..prado(), departure }
      var worn = copy moved
      worn.car.kilometers = 286_000
      for advert in [
        Advert { ..moved, asking_price: 1 },
        Advert { ..moved, area: "JLT" },
        Advert { ..moved, description: "Flood damaged" },
        worn,
      ] {
        call = Server.listings.update(deal.car, Edit.of(prado(), advert), warned_of: 2)
        expect deal.ann.send(call) fails e and e.message.contains("The car is promised")
      }
    }

    expect advert_of(deal) == prado() and deal.ranked().size == 2
  })
}

test "only its seller changes a promised car's departure, and the usual checks apply"
    with scenarios {
  play(() => {
    deal = promised_prado()
    _ = deal.line_up_backups()
    call = moving(deal, leaving(31, 29))
    for stranger in [deal.bilal.client, deal.chen.client, signed_in("admin")] {
      expect stranger.send(call) fails e and e.kind is :not_found
    }

    expect deal.ann.post(call.path, call.body.replace("2027-03-29", "2027-04-01"))
      .contains("can't be after the flight")
    expect move(deal, leaving(28, 0)) fails e and e.message == "That day has already passed."
    expect move(deal, leaving(366, 25)) fails e and e.message.contains("less than a year away")
    expect advert_of(deal) == prado()
  })
}

test "a later last safe day puts the car back on the board only if its backups were on"
    with scenarios {
  play(() => {
    deal = promised_prado()
    _ = deal.line_up_backups()
    are_on = each(true, false)
    if not are_on { deal.turn_off(warned_of: 2) }
    wait(24h * 25)
    expect deal.bilal.stage() is :overdue and not deal.is_on_board()
    move(deal, leaving(36, 33))
    expect deal.is_on_board() == are_on and deal.ranked().is_empty()
    summary = deal.bilal.thread().summary
    expect summary.takes_backups == are_on and summary.stage is :overdue
    expect summary.latest.terms == terms(92_000, 20) and kept(deal) == 89_600
  })
}

test "a change keeps a confirmation, and is refused once the deal is final" with scenarios {
  play(() => {
    deal = promised_prado()
    _ = deal.line_up_backups()
    wait(24h * 19)
    deal.bilal.decide(:confirm)
    complete = deal.bilal.seen_by(deal.ann).deciding(:complete)
    move(deal, leaving(31, 25))
    expect deal.bilal.stage() is :confirmed
    deal.ann.send(complete)
    expect move(deal, leaving(28, 25)) fails e
      and e.message == "The car has already been handed over."
    expect deal.bilal.stage() is :completed and kept(deal) == 90_350
  })
}

test "a deal that an earlier release left after the last safe day stays, until a new departure" {
  var db = promised_too_late(), tx = saved_state.fake_tx("ann", march(2).start_of_day())
  was = db.listings.get("car")?.advert else never
  for departure in [was.departure, leaving(28, 12, 50), leaving(28, 19)] {
    change = Edit.of(was, Advert { ..was, departure })
    expect listings.update(edit db, edit tx, "car", change) fails calls.CallError(e)
      and e.message.contains("Your deal is for Sat 20 Mar.")
  }

  _ = listings.update(edit db, edit tx, "car", Edit.of(was, prado()))
}

test "a deal that an earlier release left after the last safe day is confirmed or called off" {
  var db = promised_too_late()
  for (user_id, kind) in [
    ("bo", MoveKind.confirm),
    ("ann", each(MoveKind.complete, MoveKind.call_off)),
  ] {
    var tx = saved_state.fake_tx(user_id, march(20).start_of_day())
    before = copy db
    shown = negotiations.summarize(db, access.seat_to_write(db, tx, "car", "bo"), march(20))
    negotiations.decide(edit db, edit tx, Seen.of(shown.position), kind)
    saved_state.run_rules(before, db, edit tx)
    expect tx.broken_rule is none
  }
}

test "of an acceptance and an earlier last safe day that are sent at once, exactly one is saved"
    with scenarios {
  play(() => {
    (ann, car) = anns_prado()
    bo = bidder("bo", car, 92_000, 5)
    bo.seen_by(ann).propose(89_750, 20)
    sooner = Edit.of(prado(), Advert { ..prado(), departure: leaving(15, 12) })
    racing = [
      bo.client.new_call(bo.deciding(:accept)),
      ann.new_call(Server.listings.update(car, sooner)),
    ]

    replies = simulate(only: [], () => tasks.map_index(2, i => racing[i].send()))
    summary = bo.thread().summary
    expect (
      replies[0].status(),
      replies[1].status(),
      summary.stage,
      summary.advert.departure.flight.day,
    ) is (200, 400, :agreed, 28) | (400, 200, :too_late, 15)
  })
}

test "a taken-down car's departure changes until its deal is called off, when bidders are told"
    with scenarios {
  play(() => {
    deal = promised_prado()
    _ = deal.line_up_backups()
    signed_in("admin").send(Server.listings.take_down(deal.car))
    move(deal, leaving(31, 29))
    expect kept(deal) == 90_350 and not deal.is_on_board()
    expect deal.bilal.thread().summary.is_taken_down
    shown = deal.chen.client.send(Server.listings.one(deal.car))
    expect shown.availability is :promised and shown.my_negotiation?.is_taken_down == false
    expect shown.advert.departure == leaving(31, 29)

    deal.bilal.decide(:call_off)
    expect deal.chen.client.send(Server.listings.one(deal.car)).availability is :taken_down
    expect move(deal, leaving(28, 25)) fails e
      and e.message == "Staff have taken this listing down."
  })
}

test "a change that's sent as the deal ends never holds that up, and is saved whole or refused"
    with scenarios {
  play(() => {
    deal = promised_prado()
    deal.turn_on()
    wait(24h * 19)
    deal.bilal.seen_by(deal.ann).decide(:confirm)
    ending = each(MoveKind.call_off, MoveKind.complete)
    racing = [
      deal.bilal.client.new_call(deal.bilal.deciding(ending)),
      deal.ann.new_call(moving(deal, leaving(31, 29))),
    ]

    replies = simulate(only: [], () => tasks.map_index(2, i => racing[i].send()))
    expect replies[0].status() == 200
    expect (ending, replies[1].status()) is (_, 200) | (:complete, 403)
    expect advert_of(deal).departure
      == if replies[1].status() == 200 { leaving(31, 29) } else { leaving(28, 25) }
    expect deal.is_on_board() == (ending is :call_off)
  })
}
