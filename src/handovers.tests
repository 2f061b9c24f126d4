// Confirming that a car has been handed over, which takes both sides.
import tasks
import test_tabs { css }
import server/backend
import server/scenarios { TestClient, becomes_true, checkpoint, wait }
import ../share/calendar { march }
import ../share/moves { MoveKind, Stage }
import ./activity { Waiting }
import ./alerts { alerts_to }
import ./bargaining { move_of }
import ./board { Search }
import ./listings { prado }
import ./main { play }
import ./negotiations { anns_prado, bidder }
import ./state { Listing, Negotiation, State }

test "a seller can't make a deal final alone" with scenarios {
  play(() => {
    (ann, car) = anns_prado()
    bo = bidder("bo", car, 92_000, 1)
    bo.seen_by(ann).decide(:accept)
    for kind in MoveKind.all.filter(it => it is not :call_off) {
      _ = ann.post_call(bo.deciding(kind))
    }

    bo.decide(:call_off)
  })
}

test "the first confirmation is mailed and awaits an answer, and doesn't count in a later deal"
    with scenarios {
  play(() => {
    (ann, car) = anns_prado()
    (bo, since) = (bidder("bo", car, 92_000, 1), checkpoint())
    for kind in [MoveKind.accept, MoveKind.confirm] { bo.seen_by(ann).decide(kind) }
    wait(1m)
    expect alerts_to("bo", car, since)
      == ["Your offer was accepted.", "Your handover is waiting for you to confirm it."]
    expect bo.client.send(Server.activity.waiting()) == Waiting { selling: 0, buying: 1 }
    expect ann.send(Server.activity.waiting()) == Waiting { selling: 0, buying: 0 }
    expect ann.send(Server.board.find(Search {})).total == 0
    each(bo, bo.seen_by(ann)).decide(:call_off)
    expect ann.send(Server.board.find(Search {})).total == 1

    bo.propose(92_000, 1)
    bo.seen_by(ann).decide(:accept)
    expect bo.decide(:complete) fails e and e.message == "You both have to confirm the handover."
    bo.decide(:confirm)
    expect bo.stage() is :confirmed
    bo.seen_by(ann).decide(:complete)
    for party in [bo, bo.seen_by(ann)] {
      expect party.decide(:call_off) fails e
        and e.message == "The car has already been handed over."
    }
  })
}

test "each side confirms once, from the handover's day, and both see who has still to"
    with scenarios, test_tabs {
  play(() => {
    (ann, car) = anns_prado()
    bo = bidder("bo", car, 92_000, 5)
    bo.seen_by(ann).decide(:accept)
    wait(72h)
    for party in [bo, bo.seen_by(ann)] {
      for kind in [MoveKind.confirm, MoveKind.complete] {
        expect party.decide(kind) fails e and e.message.contains("hasn't come yet")
      }

      tab = party.open_tab()
      expect tab.texts(css(".decisions button")) == ["Call off the deal"]
      expect tab.has_text(css(".standing"), "You both have still to confirm the handover")
      tab.close()
    }

    wait(12h)
    buyer = bo.open_tab()
    buyer.click("Confirm the handover")
    buyer.click("Yes, confirm the handover")
    expect buyer.is_visible("Waiting for ann to confirm the handover.")
    expect buyer.texts(css(".decisions button")) == ["Call off the deal"]
    for kind in [MoveKind.confirm, MoveKind.complete] {
      expect bo.decide(kind) fails e and e.message == "You've already confirmed the handover."
    }

    seller = ann.open_tab("/cars/{car}")
    expect seller.is_visible("Waiting for you to confirm the handover, as bo has.")
    expect seller.texts(css("[href='/selling'] .count")) == ["1"]
    seller.click("Open the deal")
    seller.click("Confirm the handover too")
    expect seller.has_text(css("dialog"), "The deal can't be called off after this.")
    seller.click("Yes, confirm the handover too")
    expect seller.is_visible("Handed over") and not seller.is_visible("Send counteroffer")
    expect seller.count(css(".count")) == 0
  })
}

test "from the day after, a deal that neither has confirmed is overdue, and waiting for both"
    with scenarios, test_tabs {
  play(() => {
    (ann, car) = anns_prado()
    bo = bidder("bo", car, 92_000, 2)
    bo.seen_by(ann).decide(:accept)
    wait(24h + 10h + 50m)  // It's ten to midnight on 2 March in Dubai.
    expect bo.stage() is :agreed and waiting_for(ann, bo.client) == (0, 0)
    wait(each(10m, 24h * 25))
    expect waiting_for(ann, bo.client) == (1, 1)
    expect ann.open_tab("/cars/{car}").texts(css(".stage")) == ["Overdue"]
    tab = bo.open_tab()
    expect tab.texts(css(".stage")) == ["Overdue"]
    expect tab.texts(css(".decisions button")) == ["Confirm the handover", "Call off the deal"]
    bo.decide(:confirm)
    expect bo.stage() is :confirmed and waiting_for(ann, bo.client) == (1, 0)
  })
}

pub fn waiting_for(seller: TestClient, buyer: TestClient) -> (Int, Int) {
  (seller.send(Server.activity.waiting()).selling, buyer.send(Server.activity.waiting()).buying)
}

test "someone who's told that they can still call off doesn't make the deal final"
    with scenarios, test_tabs {
  play(() => {
    (ann, car) = anns_prado()
    bo = bidder("bo", car, 92_000, 1)
    bo.seen_by(ann).decide(:accept)
    tab = bo.open_tab()
    tab.click("Confirm the handover")
    expect tab.has_text(css("dialog"), "either of you can call it off")
    bo.seen_by(ann).decide(:confirm)
    if each(true, false) {
      tab.click("Yes, confirm the handover")
      expect tab.has_text(css("body"), "has changed since")
    } else {
      // Once the page has heard, it takes the question back.
      expect becomes_true(20s, () => tab.count(css("dialog")) == 0)
    }

    expect tab.is_visible("Waiting for you to confirm the handover, as ann has.")
    tab.click("Confirm the handover too")
    tab.click("Yes, confirm the handover too")
    expect bo.stage() is :completed
  })
}

test "of a last confirmation and a call-off that are sent at once, exactly one is saved"
    with scenarios {
  play(() => {
    (ann, car) = anns_prado()
    bo = bidder("bo", car, 92_000, 1)
    for kind in [MoveKind.accept, MoveKind.confirm] { bo.seen_by(ann).decide(kind) }
    racing = [bo.client.new_call(bo.deciding(:complete)), ann.new_call(bo.deciding(:call_off))]
    replies = simulate(only: [], () => tasks.map_index(2, i => racing[i].send()))
    expect replies.count(reply => reply.status() == 200) == 1
    expect bo.stage() == if replies[0].status() == 200 { Stage.completed } else { Stage.ended }
  })
}

test "a handover that the seller confirmed alone, under an earlier release, is still final" {
  var db = State {}
  db.listings.insert("car", Listing { seller_id: "ann", advert: prado(), status: :promised("bo") })
  db.put_negotiation("car", "bo", Negotiation {
    earlier: [move_of(:buyer, :propose), move_of(:seller, :accept)],
    latest: move_of(:seller, :complete),
  })

  user = backend.fake_user(each("ann", "bo"))
  summary = negotiations.thread(user, db, march(10).start_of_day(), "car", "bo").summary
  expect summary.stage is :completed and summary.choices.is_empty()
}
