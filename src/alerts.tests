import calls { Edit }
import server/scenarios { Checkpoint, TestClient, checkpoint, move_clock, wait }
import ../share/calendar { march }
import ./account { signed_in }
import ./listings { prado }
import ./main { play }
import ./negotiations { Party, anns_prado, bidder }
import ./people { set_disabled_by_name }

// The first line of each mail to someone that has this link.
pub fn alerts_to(name: Str, link: Str, since: Checkpoint) -> List<Text> {
  since.outgoing_calls("MAIL {name}@example.com")
    .filter(sent => sent.body.contains(link))
    .map(sent => Text(sent.body.lines()[0]))
}

test "each side is mailed about the other's actions, once for a run, and always about a deal"
    with scenarios {
  play(() => {
    ((ann, car), since) = (anns_prado(), checkpoint())
    bo = bidder("bo", car, 92_000, 5)
    bo.propose(92_500, 5)
    bo.client.send(Server.chat.send(car, bo.buyer_id, "I can pay cash."))
    wait(2h)
    bo.client.send(Server.chat.send(car, bo.buyer_id, "Any news?"))
    bo.seen_by(ann).propose(90_000, 20)
    for kind in [MoveKind.accept, MoveKind.call_off] {
      wait(1m)
      bo.decide(kind)
    }

    wait(1m)
    link: Text = "https://app.example/cars/{car}/offers/{bo.buyer_id}"
    expect alerts_to("bo", link, since) == ["You have a counteroffer."]
    expect alerts_to("ann", link, since) == [
      "You have an offer for your car.",
      "You have a message.",
      "Your offer was accepted.",
      "Your deal was called off.",
    ]
  })
}

test "a counteroffer that follows a decline is mailed, and one that replaces it isn't"
    with scenarios {
  play(() => {
    ((ann, car), since) = (anns_prado(), checkpoint())
    seller = bidder("bo", car, 92_000, 5).seen_by(ann)
    seller.decide(:decline)
    wait(2m)
    seller.write("On second thought…")
    wait(2m)
    for price in [93_000, 92_500] {
      seller.propose(price, 20)
      wait(1m)
    }

    expect alerts_to("bo", car, since) == ["Your offer was declined.", "You have a counteroffer."]
  })
}

test "whoever ended a negotiation, and however, their restart is mailed" with scenarios {
  play(() => {
    (ann, car) = anns_prado()
    bo = bidder("bo", car, 92_000, 5)
    (sender, other, name, subject) = each(
      (bo, bo.seen_by(ann), "ann", "You have an offer for your car."),
      (bo.seen_by(ann), bo, "bo", "You have a counteroffer."),
    )

    ending = each(MoveKind.decline, MoveKind.withdraw, MoveKind.call_off)
    (if ending is :withdraw { copy sender } else { copy other }).propose(91_000, 20)
    if ending is :call_off { sender.decide(:accept) }
    sender.decide(ending)
    wait(1m)
    since = checkpoint()
    for price in [90_000, 90_500] {
      sender.propose(price, 20)
      wait(1m)
    }

    expect alerts_to(name, car, since) == [subject]
  })
}

type Loss = outdated | expired | too_late | voided

test "a proposal is mailed if its sender's last one no longer stands, whatever the reason"
    with scenarios {
  play(() => {
    ((ann, car), admin) = (anns_prado(), signed_in("admin"))
    wait(10h + 45m)  // It's a quarter to midnight in Dubai.
    (loss, side) = (each(Loss.outdated, :expired, :too_late, :voided), each(Side.buyer, :seller))
    day = if loss is :expired { 1 } else { 20 }
    bo = bidder("bo", car, 92_000, day)
    sender = if side is :buyer { copy bo } else { bo.seen_by(ann) }
    (other, subject) = if side is :buyer {
      ("ann", "You have an offer for your car.")
    } else {
      ("bo", "You have a counteroffer.")
    }

    sender.propose(91_000, day)
    match loss {
      :outdated => for is_paused in [true, false] {
        ann.send(Server.listings.set_paused(car, is_paused))
      }
      :expired => wait(20m)
      :too_late => {
        var sooner = prado()
        sooner.departure.last_safe_day = march(19)
        _ = ann.send(Server.listings.update(car, Edit.of(prado(), sooner)))
      }
      :voided => for is_disabled in [true, false] {
        set_disabled_by_name(admin, other, is_disabled)
      }
    }

    expect sender.stage().name == loss.name
    wait(1m)
    since = checkpoint()
    for price in [90_000, 90_500] {
      sender.propose(price, if loss is :too_late { 19 } else { 20 })
      wait(1m)
    }

    expect alerts_to(other, car, since) == [subject]
  })
}

// A message, and how long it comes after the last thing.
data Remark { by: Side, minutes_later: u8 }

test "a buyer's last mail is the counteroffer, whatever is said after the decline" (
  before: [Remark; 2],
  between: [Remark?; 3],
  minutes_later: u8,
) with scenarios {
  play(() => {
    ((ann, car), since) = (anns_prado(), checkpoint())
    bo = bidder("bo", car, 92_000, 5)
    for remark in before { say(bo, ann, remark) }
    bo.seen_by(ann).decide(:decline)
    for remark in between.filter_map(it => it) { say(bo, ann, remark) }
    move_clock(1m * Int(minutes_later % 70))
    bo.seen_by(ann).propose(93_000, 20)
    wait(1m)
    expect alerts_to("bo", car, since).last() == "You have a counteroffer."
  })
}

fn say(buyer: Party, seller: TestClient, remark: Remark) {
  move_clock(1m * Int(remark.minutes_later % 70))
  (if remark.by is :buyer { copy buyer } else { buyer.seen_by(seller) }).write("Hello")
}
