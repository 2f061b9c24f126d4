// What the forms for an offer and a counteroffer send, as the negotiation moves under them.
import test_tabs { BrowserTab, css }
import server/scenarios { wait }
import ../share/pricing { terms }
import ./activity
import ./main { play }
import ./negotiations { Party, anns_prado, bidder }

const price = "Your price (AED)"
const day = "Handover day"

// Bo has offered 92,000 for the 5th. Returns him, and then Ann.
fn haggling() -> (Party, Party) {
  (ann, car) = anns_prado()
  bo = bidder("bo", car, 92_000, 5)
  (bo, bo.seen_by(ann))
}

fn fields_of(tab: BrowserTab) -> (Text, Text) { (tab.value(price), tab.value(day)) }

// It takes a person a second to press again, and a quicker press would be dropped.
fn press(tab: BrowserTab) {
  wait(1s)
  tab.click(css(".proposal button.primary"))
  wait(1s)
}

// The message takes two seconds to arrive.
fn send_slow_message(tab: BrowserTab) {
  tab.type("Message", "One moment.")
  tab.set_network(:late_request(2s))
  tab.click("Send")
}

test "a seller's form keeps the counteroffer that stands, so a second press sends the same"
    with scenarios, test_tabs {
  play(() => {
    (bo, ann) = haggling()
    tab = ann.open_tab()
    tab.type(day, "2027-03-15")
    tab.type(price, "99000")
    for _ in 0..2 { press(tab) }
    expect fields_of(tab) == ("99000", "2027-03-15")
    tab.reload()
    expect fields_of(tab) == ("99000", "2027-03-15")
    tab.type(day, "2027-03-25")
    expect tab.texts(css(".equal-price strong")) == ["AED 89,000"] and tab.value(price) == "99000"
    tab.click("Match bo's offer")
    expect tab.value(price) == "89000"
    bo.decide(:accept)
    expect ann.client.send(Server.activity.selling())[0].kept == 97_050
  })
}

test "a buyer is told and stopped if a counteroffer crosses their message"
    with scenarios, test_tabs {
  play(() => {
    (bo, ann) = haggling()
    tab = bo.open_tab()
    tab.type(price, "80000")
    send_slow_message(tab)
    ann.propose(99_000, 25)
    wait(5s)
    expect tab.has_text(css("main"), "You had entered AED 80,000 on Fri 5 Mar.")
    press(tab)
    expect bo.stage() is :countered and tab.has_text(css("body"), "has changed since")
    tab.type(price, "81000")
    press(tab)
    expect bo.thread().summary.offer == terms(81_000, 25)
    expect not tab.has_text(css("main"), "You had entered")
  })
}

test "a seller is told and stopped if a new offer crosses their message" with scenarios, test_tabs {
  play(() => {
    (bo, ann) = haggling()
    tab = ann.open_tab()
    tab.type(price, "99000")
    send_slow_message(tab)
    bo.propose(80_000, 5)
    wait(5s)
    expect tab.has_text(css("main"), "You had entered AED 99,000 on Thu 25 Mar.")
    press(tab)
    expect bo.stage() is :offered and tab.has_text(css("body"), "has changed since")
  })
}

test "a typed price outlasts a message that nothing crosses, and one press sends it"
    with scenarios, test_tabs {
  play(() => {
    (bo, ann) = haggling()
    tab = each(bo, ann).open_tab()
    tab.type(price, "80000")
    send_slow_message(tab)
    wait(5s)
    expect tab.value(price) == "80000" and not tab.has_text(css("main"), "You had entered")
    press(tab)
    expect bo.thread().summary.latest.terms.price == 80_000
  })
}

// Each way in which a move can reach someone who has entered terms.
type Arrival =
  | while_idle
  | during_message
  | during_own_proposal
  | during_own_ending
  | by_own_ending
  | from_own_phone
  | while_on_listing
  | after_form_has_gone

// `own` has just made a proposal, and has `tab` open.
fn bring_move(arrival: Arrival, tab: BrowserTab, own: Party, other: Party) {
  match arrival {
    :while_idle => other.propose(99_000, 25)
    :during_message => {
      send_slow_message(tab)
      other.propose(99_000, 25)
    }
    :during_own_proposal => {
      tab.set_network(:late_reply(5s))
      press(tab)
      other.propose(99_000, 25)
    }
    :during_own_ending | :by_own_ending => {
      tab.set_network(:late_reply(2s))
      tab.click("Withdraw")
      tab.click("Yes, withdraw")
      if arrival is :during_own_ending and other.thread().summary.choices.has(:propose) {
        other.propose(99_000, 25)
      }
    }
    :from_own_phone => own.propose(99_000, 25)
    :while_on_listing => {
      tab.click("2019 Toyota Prado")
      other.propose(99_000, 25)
      tab.back()
    }
    :after_form_has_gone => {
      send_slow_message(tab)
      other.decide(:accept)
      wait(15s)
      other.decide(:call_off)
      if not own.thread().summary.choices.has(:propose) { other.propose(99_000, 25) }
    }
  }

  wait(15s)
}

test "however a move replaces what was entered, one press is stopped, and the next sends what shows"
    with scenarios, test_tabs {
  set_time_limit(2m)
  play(() => {
    (bo, ann) = haggling()
    ann.propose(95_000, 20)
    (own, other) = each((bo, ann), (ann, bo))
    own.propose(93_000, 20)
    tab = own.open_tab()
    if each(true, false) { tab.type(price, "80000") } else { tab.type(day, "2027-03-22") }
    entered = fields_of(tab)
    bring_move(Arrival.all[each(0..Arrival.all.size)], tab, own, other)
    (shown, before) = (fields_of(tab), own.thread().entries)
    expect shown != entered

    press(tab)
    expect own.thread().entries == before and tab.has_text(css("body"), "has changed since")
    press(tab)
    expect own.thread().entries.size == before.size + 1
    sent = own.thread().summary.latest.terms
    expect ("{sent.price}", "{sent.handover}") == shown
  })
}

test "a buyer's entry comes back after a reload or Back, and one press sends it"
    with scenarios, test_tabs {
  play(() => {
    (bo, _) = haggling()
    tab = bo.open_tab()
    tab.type(day, "2027-03-15")
    tab.type(price, "80000")
    if each(true, false) {
      tab.reload()
    } else {
      tab.click("2019 Toyota Prado")
      tab.back()
    }

    press(tab)
    expect bo.thread().summary.latest.terms == terms(80_000, 15)
  })
}

test "their own moves stop no press, unless they replace something that wasn't sent"
    with scenarios, test_tabs {
  play(() => {
    (bo, ann) = haggling()
    tab = each(bo, ann).open_tab()
    for amount in [93_000, 94_000] {
      tab.type(price, "{amount}")
      press(tab)
      expect bo.thread().summary.latest.terms.price == amount
      tab.click("Withdraw")
      tab.click("Yes, withdraw")
      expect bo.stage() is :ended and not tab.has_text(css("main"), "You had entered")
    }
  })
}

test "a press that the server refuses for a crossing move is the only one that's stopped"
    with scenarios, test_tabs {
  play(() => {
    (bo, ann) = haggling()
    tab = bo.open_tab()
    tab.type(price, "80000")
    tab.set_network(:late_request(5s))
    press(tab)
    ann.propose(99_000, 25)
    wait(10s)
    expect bo.stage() is :countered and tab.has_text(css("body"), "has changed since")
    expect tab.has_text(css("main"), "You had entered AED 80,000 on Fri 5 Mar.")
    tab.type(price, "81000")
    press(tab)
    expect bo.thread().summary.offer == terms(81_000, 25)
  })
}

test "a price that the seller matched counts as entered" with scenarios, test_tabs {
  play(() => {
    (bo, ann) = haggling()
    _ = bidder("cy", bo.car_id, 90_500, 22)
    tab = ann.open_tab()
    tab.click("Match cy's better offer")
    bo.propose(80_000, 5)
    wait(15s)
    expect tab.has_text(css("main"), "You had entered AED 90,050 on Thu 25 Mar.")
  })
}

test "a counteroffer that crosses a message isn't accepted in place of the one that was asked about"
    with scenarios, test_tabs {
  play(() => {
    (bo, ann) = haggling()
    ann.propose(89_750, 20)
    tab = bo.open_tab()
    send_slow_message(tab)
    tab.click("Accept")
    ann.propose(99_000, 25)
    wait(10s)
    tab.click("Yes, accept")
    expect bo.stage() is :countered and tab.has_text(css("body"), "has changed since")
  })
}
