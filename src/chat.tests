import test_tabs { css }
import server/scenarios { becomes_true, wait }
import ./main { play }
import ./negotiations { anns_prado, bidder, offer }
import ./people { invited }

test "messages and moves are shown in order, and a message changes no offer"
    with scenarios, test_tabs {
  play(() => {
    (ann, car) = anns_prado()
    (bo, cy) = (bidder("bo", car, 92_000, 5), bidder("cy", car, 90_000, 9))
    cy.client.send(Server.chat.send(car, cy.buyer_id, "I can pay cash."))
    tab = bo.open_tab()
    tab.type("Message", "Can I see it on Saturday?")
    tab.click("Send")
    bo.seen_by(ann).propose(89_750, 20)
    accept = bo.deciding(:accept)
    ann.send(Server.chat.send(car, bo.buyer_id, "Yes, at ten."))
    expect becomes_true(15s, () => tab.is_visible("Yes, at ten."))
    expect tab.texts(css(".conversation p")) == [
      "Offered AED 92,000 on Fri 5 Mar",
      "Can I see it on Saturday?",
      "Countered with AED 89,750 on Sat 20 Mar",
      "Yes, at ten.",
    ]
    expect tab.texts(css(".conversation small"))
      == ["You · now", "You · now", "ann · now", "ann · now"]
    bo.client.send(accept)
    expect cy.client.send(Server.chat.send(car, bo.buyer_id, "Back off.")) fails e
      and e.kind is :not_found
  })
}

test "one side can't flood a negotiation, or silence the other" with scenarios {
  play(() => {
    (ann, car) = anns_prado()
    bo = bidder("bo", car, 92_000, 5)
    hello = Server.chat.send(car, bo.buyer_id, "Hello?")
    for _ in 0..50 { bo.client.send(hello) }
    for _ in 1..20 { bo.propose(92_000, 5) }
    expect bo.client.send(hello) fails e and e.message.contains("50 messages here in a day")
    expect bo.propose(92_000, 5) fails e and e.message.contains("20 offers here in a day")
    ann.send(hello)
    bo.seen_by(ann).propose(93_000, 5)
    bo.decide(:accept)
    wait(24h)
    bo.client.send(hello)
  })
}

test "a name in Arabic isn't drawn in the middle of the time that follows it"
    with scenarios, test_tabs {
  play(() => {
    (ann, car) = anns_prado()
    buyer = offer(invited("mo", shown_as: "محمد").0, car, 92_000, 5)
    wait(5m)
    tab = buyer.seen_by(ann).open_tab()
    expect tab.texts(css(".conversation small")) == ["محمد · 5 minutes ago"]
    line = tab.bounding_box(css(".conversation small"))
    expect tab.bounding_box(css(".conversation time")).x > line.x + 10.0
  })
}

test "a message takes its direction from its first letter, also while it's typed"
    with scenarios, test_tabs {
  play(() => {
    (ann, car) = anns_prado()
    bo = bidder("bo", car, 92_000, 5)
    (arabic, english) = ("أريد Prado وليس Camry", "Is the ملكية ready?")
    tab = bo.open_tab()
    for (text, direction) in [(arabic, "rtl"), (english, "ltr"), ("90000 درهم", "rtl")] {
      tab.type("Message", text)
      expect tab.count(css("textarea:dir({direction})")) == 1
      wait(1s)
      tab.click("Send")
    }

    for screen in [tab, bo.seen_by(ann).open_tab()] {
      expect screen.texts(css(".conversation p:dir(rtl)")) == [arabic, "90000 درهم"]
      expect screen.texts(css(".conversation p:dir(ltr)"))
        == ["Offered AED 92,000 on Fri 5 Mar", english]
    }
  })
}

test "a description takes its direction from its first letter, also while it's typed"
    with scenarios, test_tabs {
  play(() => {
    (ann, car) = anns_prado()
    (text, direction) = each(("السيارة Toyota بحالة ممتازة", "rtl"), ("It has its ملكية.", "ltr"))
    tab = ann.open_tab("/cars/{car}/edit")
    tab.type("Description", text)
    expect tab.count(css("textarea:dir({direction})")) == 1
    tab.click("Save")
    expect tab.texts(css(".description:dir({direction})")) == [text]
  })
}
