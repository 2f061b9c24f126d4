// The form that changes a promised car's departure, and what each screen then shows.
import calls { Edit }
import test_tabs { BrowserTab, css }
import server/scenarios { becomes_true, wait }
import ../share/cars { Advert }
import ./account { joined, signed_in }
import ./backup_mail { mail_from }
import ./backups { Promise, backup, promised_prado }
import ./departures { advert_of, leaving, move }
import ./listings { prado }
import ./main { play }
import ./negotiations { anns_prado, bidder, move_last_safe_day }

const save = "Save your departure"

fn save_days(tab: BrowserTab, flight: Str, last_safe_day: Str) {
  tab.type("Flight date", flight)
  tab.type("Last safe day", last_safe_day)
  tab.click(save)
}

test "a seller moves their flight on the car's page, and everyone sees the new figures"
    with scenarios, test_tabs {
  play(() => {
    deal = promised_prado()
    _ = deal.line_up_backups()
    (tab, buyer) = (deal.ann.open_tab("/cars/{deal.car}"), deal.bilal.open_tab())
    buyer.click("Call off the deal")
    tab.click("Change your departure")
    expect tab.texts(css("form label")) == ["Flight date", "Last safe day", "Daily rental (AED)"]
    expect tab.value("Flight date") == "2027-03-28" and not tab.is_visible("Saved.")
    save_days(tab, "2027-03-31", "2027-03-29")
    expect tab.is_visible("Saved.") and tab.texts(css(".total dd")) == ["AED 90,350"]
    expect tab.texts(css(".kept")) == ["AED 87,100", "AED 86,350"]

    figures: List<Text> = [
      "AED 95,000",
      "AED 150",
      "Mon 29 Mar in 28 days",
      "Wed 31 Mar in 30 days",
    ]
    expect becomes_true(15s, () => buyer.texts(css(".total dd")) == ["AED 90,350"])
    for screen in [tab, buyer, deal.chen.client.open_tab("/cars/{deal.car}")] {
      expect screen.texts(css(".departure dd")) == figures
    }

    _ = backup(joined("erin"), deal.car, 89_000, 29)
    expect becomes_true(15s, () => tab.texts(css(".row-link")) == ["erin", "chen", "dina"])
    expect tab.texts(css(".kept"))[0] == "AED 88,700"
    expect tab.texts(css(".gain"))[0] == "AED 1,650 less than the deal"
    tab.visit("/selling")
    expect tab.texts(css(".figure")) == ["AED 90,350 after rental"]

    buyer.click("Yes, call off the deal")
    tab.visit("/cars/{deal.car}")
    expect tab.texts(css(".stage")) == ["Your turn", "Your turn", "Your turn", "Ended"]
    expect tab.is_visible("Edit") and not tab.is_visible(save)
  })
}

test "a new rental changes the ranking, and the equally good price" with scenarios, test_tabs {
  play(() => {
    deal = promised_prado()
    _ = deal.line_up_backups()
    tab = deal.ann.open_tab("/cars/{deal.car}")
    tab.type("Daily rental (AED)", "50")
    tab.click(save)
    expect tab.texts(css(".total dd")) == ["AED 91,600"]
    expect tab.texts(css(".row-link")) == ["dina", "chen"]
    expect tab.texts(css(".kept")) == ["AED 88,600", "AED 87,850"]
    tab.click("dina")
    expect tab.value("Handover day") == "2027-03-25"
    expect tab.texts(css(".equal-price strong")) == ["AED 88,750"]
  })
}

test "a seller is told of their mistakes, and can move the days and move them back"
    with scenarios, test_tabs {
  play(() => {
    deal = promised_prado()
    _ = deal.line_up_backups()
    tab = deal.ann.open_tab("/cars/{deal.car}")
    save_days(tab, "2027-03-24", "2027-03-23")
    expect tab.texts(css(".stage")) == ["Agreed", "Backup offer", "Too late"]

    save_days(tab, "2027-03-24", "2027-03-25")
    expect tab.is_visible("The last safe day can't be after the flight.")
    save_days(tab, "2027-03-24", "2027-02-28")
    expect tab.texts(css(".field-error")) == ["That day has already passed."]
    expect not tab.is_visible("Saved.") and tab.texts(css(".kept")) == ["AED 87,400"]

    save_days(tab, "2027-03-28", "2027-03-25")
    expect tab.texts(css(".kept")) == ["AED 87,550", "AED 86,800"]
  })
}

test "a last safe day before the deal's day is refused, until the deal is called off"
    with scenarios, test_tabs {
  play(() => {
    deal = promised_prado()
    tab = deal.ann.open_tab("/cars/{deal.car}")
    tab.type("Daily rental (AED)", "50")
    save_days(tab, "2027-03-22", "2027-03-19")
    expect tab.texts(css(".field-error"))
      == ["Your deal is for Sat 20 Mar. To choose an earlier day, you have to call it off first."]
    expect advert_of(deal) == prado() and tab.texts(css(".total dd")) == ["AED 90,800"]

    tab.type("Daily rental (AED)", "150")
    save_days(tab, "2027-03-22", "2027-03-20")
    expect tab.is_visible("Saved.") and tab.texts(css(".total dd")) == ["AED 91,700"]

    deal.bilal.seen_by(deal.ann).decide(:call_off)
    move(deal, leaving(15, 12))
    expect advert_of(deal).departure == leaving(15, 12)
  })
}

const may_stand_again =
  "It's too late for now, but can stand again if the last safe day moves back."

test "a backup that's too late isn't mailed about, but says that it can stand again"
    with scenarios, test_tabs {
  play(() => {
    deal = promised_prado()
    _ = deal.line_up_backups()
    move(deal, leaving(28, 23))
    expect deal.chen.open_tab().has_text(css(".standing"), may_stand_again)
    expect mail_from(deal.car, ["chen"], () => deal.bilal.decide(:call_off)).is_empty()

    tab = deal.chen.open_tab()
    expect tab.is_visible("Too late") and tab.has_text(css(".standing"), may_stand_again)
    tab.click("Withdraw")
    tab.click("Yes, withdraw")
    move(deal, leaving(28, 25))
    expect deal.chen.seen_by(deal.ann).decide(:accept) fails e
      and e.message == "That offer is no longer open."
  })
}

test "both sides are told that an offer or a counteroffer which is too late can stand again"
    with scenarios, test_tabs {
  play(() => {
    (ann, car) = anns_prado()
    bo = bidder("bo", car, 92_000, 24)
    if each(true, false) { bo.seen_by(ann).propose(92_000, 25) }
    move_last_safe_day(ann, car, from: 25, to: 23)
    for party in [bo, bo.seen_by(ann)] {
      expect party.open_tab().has_text(css(".standing"), may_stand_again)
    }
  })
}

test "only its seller has the form, until the deal is final" with scenarios, test_tabs {
  play(() => {
    deal = promised_prado()
    deal.turn_on()
    for other in [deal.bilal.client, deal.chen.client, signed_in("admin")] {
      theirs = other.open_tab("/cars/{deal.car}")
      expect theirs.is_visible("2019 Toyota Prado") and not theirs.is_visible(save)
      theirs.close()
    }

    wait(24h * 25)
    tab = deal.ann.open_tab("/cars/{deal.car}")
    save_days(tab, "2027-04-05", "2027-04-02")
    expect tab.is_visible("Promised, taking backups.") and tab.texts(css(".stage"))[0] == "Overdue"
    expect tab.texts(css(".total dd")) == ["AED 89,600"]
    deal.bilal.decide(:confirm)
    expect becomes_true(15s, () => tab.texts(css(".stage"))[0] == "Your turn")
    expect tab.is_visible(save)
    deal.bilal.seen_by(deal.ann).decide(:complete)
    expect becomes_true(15s, () => not tab.is_visible(save))
  })
}

// The server would refuse a description that the form had tidied.
test "the form sends back the rest of the advert just as it was saved" with scenarios, test_tabs {
  play(() => {
    (ann, car) = anns_prado()
    bilal = bidder("bilal", car, 92_000, 20)
    untidy = Advert { ..prado(), area: " JLT\t", description: " One owner.\r\n\r\nNo loan. \n" }
    _ = ann.send(Server.listings.update(car, Edit.of(prado(), untidy), warned_of: 1))
    bilal.propose(92_000, 20)
    bilal.seen_by(ann).decide(:accept)
    save_days(ann.open_tab("/cars/{car}"), "2027-03-31", "2027-03-29")
    expect ann.send(Server.listings.one(car)).advert
      == Advert { ..untidy, departure: leaving(31, 29) }
  })
}

test "typing that was left on the edit screen doesn't get into the form" with scenarios, test_tabs {
  play(() => {
    (ann, car) = anns_prado()
    (bilal, tab) = (bidder("bilal", car, 92_000, 20), ann.open_tab("/cars/{car}/edit"))
    tab.type("Asking price (AED)", "93000")
    wait(5s)
    bilal.seen_by(ann).decide(:accept)
    tab.click("Selling")
    tab.click("2019 Toyota Prado")
    save_days(tab, "2027-03-31", "2027-03-29")
    expect ann.send(Server.listings.one(car)).advert
      == Advert { ..prado(), departure: leaving(31, 29) }
  })
}

test "a form that was open doesn't undo a change from another screen" with scenarios, test_tabs {
  play(() => {
    deal = promised_prado()
    tab = deal.ann.open_tab("/cars/{deal.car}")
    tab.type("Daily rental (AED)", "50")
    move(deal, leaving(31, 29))
    expect becomes_true(15s, () => tab.value("Flight date") == "2027-03-31")

    // The first press only points out what has changed.
    for _ in 0..2 { tab.click(save) }
    expect advert_of(deal).departure == leaving(31, 29, 50)
  })
}
