// Scenes run the real main on a simulated network, disk and clock. Those in this file negotiate
// through the page.
import calls { Edit }
import test_tabs { css, open_tab }
import server/scenarios { becomes_true, wait }
import ./account { joined }
import ./listings { prado }
import ./negotiations { anns_prado, bidder }

// Put any settings that the server needs here, as in "LIMIT=5".
pub fn scene_settings() -> List<Text> {
  [
    "ADMIN_EMAIL=admin@example.com",
    "ADMIN_PASSWORD=a-password",
    "SMTP={scenarios.mail_relay_address("smtp")}",
    "MAIL_FROM=app@example.com",
    "SITE_URL=https://app.example",
  ]
}

// Starts the server and runs a scene.
pub fn play(scene: fn()) { scenarios.run(main, settings: scene_settings(), scene) }

test "a buyer sees what an offer is worth as they write it, and can't go past the last safe day"
    with scenarios, test_tabs {
  play(() => {
    (_, car) = anns_prado()
    tab = joined("bo").open_tab("/cars/{car}")
    tab.type("Handover day", "2027-03-26")
    tab.type("Your price (AED)", "0")
    tab.click("Send offer")
    expect tab.is_visible("Enter a price from AED 1 to 10,000,000.")
    tab.type("Your price (AED)", "92000")
    tab.click("Send offer")
    expect tab.texts(css(".field-error"))
      == ["That's too late for the paperwork. The last safe day is Thu 25 Mar."]

    tab.type("Move the handover", "4")
    expect tab.value("Handover day") == "2027-03-05"
      and tab.is_visible("Rental for 23 days at AED 150")
    expect tab.texts(css(".breakdown dd")) == ["AED 92,000", "−AED 3,450", "AED 88,550"]
    tab.click("Send offer")
    tab.click("Open the negotiation")
    expect tab.is_visible("Waiting for ann to answer.")
    expect tab.texts(css(".conversation p")) == ["Offered AED 92,000 on Fri 5 Mar"]
    expect tab.name_of(css(".drive-bar")) == "Own car for 4 days, then a rental for 23 days"
    expect tab.attribute(css(".drive-bar .own"), "style") == "flex-grow: 4;"
    expect tab.attribute(css(".drive-bar .rented"), "style") == "flex-grow: 23;"
  })
}

test "a seller is shown the equally good price for each day, and the buyer accepts it"
    with scenarios, test_tabs {
  play(() => {
    (ann, car) = anns_prado()
    bo = bidder("bo", car, 92_000, 5)
    (seller, buyer) = (bo.seen_by(ann).open_tab(), bo.open_tab())
    expect seller.texts(css(".decisions button")) == ["Accept", "Decline"]
    expect buyer.texts(css(".decisions button")) == ["Withdraw"]
    expect seller.texts(css(".equal-price p"))
      == ["AED 89,000 on Thu 25 Mar is as good as bo's offer."]
    seller.type("Move the handover", "15")
    expect seller.texts(css(".equal-price p"))
      == ["AED 89,750 on Sat 20 Mar is as good as bo's offer."]
    expect seller.has_text(css(".verdict"), "You'd keep AED 88,550, which is the same as")
    seller.click("Send counteroffer")

    expect becomes_true(15s, () => buyer.is_visible("ann has made you this counteroffer."))
    expect buyer.texts(css(".standing .breakdown dd")) == ["AED 89,750", "−AED 1,200", "AED 88,550"]
    buyer.click("Accept")
    buyer.click("Yes, accept")
    expect becomes_true(15s, () => seller.is_visible("Agreed"))
    expect seller.texts(css(".conversation p")) == [
      "Offered AED 92,000 on Fri 5 Mar",
      "Countered with AED 89,750 on Sat 20 Mar",
      "Accepted AED 89,750 on Sat 20 Mar",
    ]
  })
}

test "a price that the seller typed stays, and is always compared with the buyer's own offer"
    with scenarios, test_tabs {
  play(() => {
    (ann, car) = anns_prado()
    bo = bidder("bo", car, 80_000, 2)
    bo.propose(92_000, 5)
    tab = bo.seen_by(ann).open_tab()
    tab.type("Your price (AED)", "90000")
    expect tab.has_text(css(".verdict"), "AED 89,550, which is AED 1,000 more than")
    tab.type("Handover day", "2027-03-10")
    expect tab.has_text(css(".verdict"), "AED 87,300, which is AED 1,250 less than")
    tab.click("Send counteroffer")
    expect tab.is_visible("Countered with AED 90,000 on Wed 10 Mar")
    expect tab.texts(css(".equal-price p"))
      == ["AED 91,250 on Wed 10 Mar is as good as bo's offer."]
  })
}

test "a buyer doesn't accept a counteroffer that came while they were confirming"
    with scenarios, test_tabs {
  play(() => {
    (ann, car) = anns_prado()
    bo = bidder("bo", car, 92_000, 5)
    bo.seen_by(ann).propose(89_750, 20)
    tab = bo.open_tab()
    tab.click("Accept")
    bo.seen_by(ann).propose(99_000, 20)
    wait(each(0s, 20s))
    tab.click("Yes, accept")
    expect bo.stage() is :countered and tab.is_visible("AED 99,000 on Sat 20 Mar")
    expect tab.has_text(css("body"), "has changed since")
  })
}

test "an offer is made once, whatever the network does" with scenarios, test_tabs {
  play(() => {
    (_, car) = anns_prado()
    tab = bidder("bo", car, 92_000, 5).open_tab()
    tab.type("Your price (AED)", "93000")
    tab.set_network(each(:lost_request(1), :lost_reply(1), :repeat(5s)))
    tab.click("Send offer")
    wait(45s)
    expect tab.texts(css(".conversation p"))
      == ["Offered AED 92,000 on Fri 5 Mar", "Offered AED 93,000 on Fri 5 Mar"]
  })
}

test "a visitor is shown the idea, and no real car" with scenarios, test_tabs {
  play(() => {
    tab = open_tab("/cars/{anns_prado().1}")
    expect tab.texts(css(".example strong")) == ["You keep AED 57,950", "You keep AED 59,550"]
    expect tab.is_visible("Sign in") and not tab.screen().contains("Prado")
  })
}

test "a buyer is warned if the car changed between their offer and the counteroffer"
    with scenarios, test_tabs {
  play(() => {
    (ann, car) = anns_prado()
    bo = bidder("bo", car, 92_000, 5)
    var worn = prado()
    worn.car.kilometers = 286_000
    _ = ann.send(Server.listings.update(car, Edit.of(prado(), worn), warned_of: 1))
    bo.seen_by(ann).propose(92_000, 5)
    expect bo.open_tab().has_text(css(".standing"), "The listing has changed since your offer")
  })
}
