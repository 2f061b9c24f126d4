// Who is mailed about backups, and when.
import server/scenarios { checkpoint, wait }
import ./account { signed_in }
import ./alerts { alerts_to }
import ./backups { promised_prado }
import ./main { play }
import ./negotiations { anns_prado, bidder }
import ./people { set_disabled_by_name }
import ./listings

pub const invitation = "A car that you made an offer on is taking backup offers."
pub const back_on_sale = "The car is back on sale, so your backup can now be accepted."
pub const lapse = "Your backup has lapsed, and the car is promised to another buyer."

// Returns what `act` has each of these people mailed about the car, as in "bo: You have a message."
pub fn mail_from(car_id: Str, names: [Str], act: fn()) -> List<Text> {
  wait(5s)
  since = checkpoint()
  act()
  wait(5s)
  names.flat_map(name => alerts_to(name, car_id, since).map(line => "{name}: {line}"))
}

const buyers: [Str; 3] = ["bilal", "chen", "dina"]

test "bidders whose last move is a proposal are invited, once in each deal" with scenarios {
  play(() => {
    (ann, car) = anns_prado()
    names: List<Str> = ["bo", "cy", "di", "ed", "flo"]
    [bo, _, di, ed, flo] = names.map(name => bidder(name, car, 90_000, 20))[..] else never
    di.seen_by(ann).propose(91_000, 20)
    ed.decide(:withdraw)
    flo.seen_by(ann).decide(:decline)
    for _ in 0..2 {
      bo.propose(92_000, 20)
      bo.seen_by(ann).decide(:accept)
      turn_on = Server.backups.turn_on(car)
      expect mail_from(car, names, () => ann.send(turn_on))
        == ["cy: {invitation}", "di: {invitation}"]
      expect mail_from(car, names, () => {
        for call in [turn_on, Server.backups.turn_off(car), turn_on] { ann.send(call) }
      }).is_empty()

      bo.decide(:call_off)
    }
  })
}

test "a call-off is mailed to each buyer whose offer or counteroffer stands" with scenarios {
  play(() => {
    deal = promised_prado()
    dina = deal.line_up_backups()
    wait(24h * 11)
    is_countered = each(false, true)
    if is_countered { dina.seen_by(deal.ann).propose(87_250, 25) }
    deal.chen.seen_by(deal.ann).write("He's wavering.")
    mail = mail_from(deal.car, buyers[1..], () => {
      each(deal.bilal, deal.bilal.seen_by(deal.ann)).decide(:call_off)
    })

    expect mail
      == ["chen: {back_on_sale}", "dina: {back_on_sale}"][..if is_countered { 2 } else { 1 }]
  })
}

test "each buyer is mailed when backups are turned off, and not at a later call-off"
    with scenarios {
  play(() => {
    deal = promised_prado()
    _ = deal.line_up_backups()
    expect mail_from(deal.car, buyers, () => { expect deal.turn_off(warned_of: 1) fails _ })
      .is_empty()

    expect mail_from(deal.car, buyers, () => deal.turn_off(warned_of: 2))
      == ["chen: {lapse}", "dina: {lapse}"]
    expect mail_from(deal.car, buyers, () => {
      deal.turn_on()
      deal.bilal.decide(:call_off)
    }).is_empty()
  })
}

test "a final handover and a takedown send that same mail, to those whose backups stood"
    with scenarios {
  play(() => {
    (deal, admin) = (promised_prado(), signed_in("admin"))
    _ = deal.line_up_backups()
    if each(true, false) {
      wait(24h * 20)
      expect mail_from(deal.car, buyers, () => deal.bilal.decide(:confirm)).is_empty()
      expect mail_from(deal.car, buyers, () => deal.bilal.seen_by(deal.ann).decide(:complete))
        == ["bilal: Your handover was confirmed.", "chen: {lapse}"]
    } else {
      for is_disabled in [true, false] { set_disabled_by_name(admin, "chen", is_disabled) }
      expect mail_from(deal.car, buyers, () => admin.send(Server.listings.take_down(deal.car)))
        == ["dina: {lapse}"]
      expect mail_from(deal.car, buyers, () => deal.bilal.decide(:call_off)).is_empty()
    }
  })
}

test "a backup that's withdrawn and made again is mailed twice, and one that replaces it isn't"
    with scenarios {
  play(() => {
    deal = promised_prado()
    _ = deal.line_up_backups()
    wait(2h)
    expect mail_from(deal.car, ["ann"], () => {
      deal.chen.decide(:withdraw)
      wait(1m)
      deal.chen.propose(88_500, 25)
    }) == ["ann: An offer was withdrawn.", "ann: You have an offer for your car."]

    expect deal.ranked()[0] == ("chen", 88_050)
    wait(1m)
    expect mail_from(deal.car, ["ann"], () => deal.chen.propose(92_000, 25)).is_empty()
    expect deal.ranked()[0] == ("chen", 91_550)
  })
}

test "a backup that has lapsed and is made again at once is mailed, and a raise isn't"
    with scenarios {
  play(() => {
    deal = promised_prado()
    _ = deal.line_up_backups()
    wait(5m)
    deal.turn_off(warned_of: 2)
    deal.turn_on()
    expect mail_from(deal.car, ["ann"], () => deal.chen.propose(88_000, 25))
      == ["ann: You have an offer for your car."]
    wait(1m)
    expect mail_from(deal.car, ["ann"], () => deal.chen.propose(88_500, 25)).is_empty()
  })
}

test "the deal's buyer is mailed the same, whether or not anyone has made a backup" with scenarios {
  play(() => {
    deal = promised_prado()
    has_backups = each(true, false)
    expect mail_from(deal.car, ["bilal"], () => {
      if has_backups { _ = deal.line_up_backups() } else { deal.turn_on() }
      deal.bilal.seen_by(deal.ann).decide(:call_off)
    }) == ["bilal: Your deal was called off."]
  })
}
