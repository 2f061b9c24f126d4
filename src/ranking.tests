import calls { Edit }
import test_tabs { css }
import server/scenarios { becomes_true, wait }
import ./listings { prado }
import ./main { play }
import ./negotiations { anns_prado, bidder, move_last_safe_day }

test "offers are ranked by what the seller keeps, and not by price or day"
    with scenarios, test_tabs {
  play(() => {
    (ann, car) = anns_prado()
    tab = ann.open_tab("/cars/{car}")
    expect tab.has_text(css(".empty"), "No offers yet.") and not tab.is_visible("Send offer")
    _ = [bidder("bo", car, 92_000, 5), bidder("cy", car, 90_500, 22), bidder("di", car, 88_000, 25)]
    expect becomes_true(15s, () => tab.texts(css(".row-link")) == ["cy", "bo", "di"])
    expect tab.texts(css(".handover")) == ["Mon 22 Mar", "Fri 5 Mar", "Thu 25 Mar"]
    expect tab.texts(css(".offered")) == ["AED 90,500", "AED 92,000", "AED 88,000"]
    expect tab.texts(css(".rental"))
      == ["−AED 900 for 6 days", "−AED 3,450 for 23 days", "−AED 450 for 3 days"]
    expect tab.texts(css(".kept")) == ["AED 89,600", "AED 88,550", "AED 87,550"]
    expect tab.texts(css(".upset"))
      == ["bo offers AED 1,500 more, but cy's offer leaves you AED 1,050 better off."]

    var borrowing = prado()
    borrowing.departure.daily_rental = 0
    _ = ann.send(Server.listings.update(car, Edit.of(prado(), borrowing)))
    expect becomes_true(15s, () => tab.texts(css(".row-link")) == ["bo", "cy", "di"])
    expect tab.count(css(".upset")) == 0
  })
}

test "a tie goes to the earlier day, and neither a counteroffer nor a dead offer counts"
    with scenarios, test_tabs {
  play(() => {
    (ann, car) = anns_prado()
    bidder("bo", car, 89_850, 11).seen_by(ann).propose(95_000, 25)
    _ = [bidder("cy", car, 90_000, 10), bidder("di", car, 99_000, 1)]
    bidder("ed", car, 99_000, 25).decide(:withdraw)
    wait(12h)
    tab = ann.open_tab("/cars/{car}")
    expect tab.texts(css(".row-link")) == ["cy", "bo"]
    expect tab.texts(css(".kept")) == ["AED 87,300", "AED 87,300"]
    expect tab.count(css("[aria-label='Own car for 8 days, then a rental for 18 days']")) == 1
    expect tab.count(css("[aria-label='Own car for 9 days, then a rental for 17 days']")) == 1
    expect tab.texts(css(".stage")) == ["Your turn", "You countered", "Ended", "Day passed"]
  })
}

test "a seller who counters is also shown what would match a better offer"
    with scenarios, test_tabs {
  play(() => {
    (ann, car) = anns_prado()
    (bo, cy) = (bidder("bo", car, 92_000, 5), bidder("cy", car, 90_500, 22))
    tab = bo.seen_by(ann).open_tab()
    expect tab.texts(css(".equal-price strong")) == ["AED 89,000", "AED 90,050"]
    tab.click("Match cy's better offer")
    expect tab.value("Your price (AED)") == "90050"
    tab.type("Handover day", "2027-03-24")
    expect tab.value("Your price (AED)") == "90200"
    expect cy.seen_by(ann).open_tab().count(css(".equal-price")) == 1
    expect bo.client.send(Server.ranking.for_car(car)) == Offers { ranked: [], others: [] }
  })
}

test "a buyer's latest offer is valued, even if it's lower" with scenarios {
  play(() => {
    (ann, car) = anns_prado()
    (bo, _) = (bidder("bo", car, 99_000, 25), bidder("cy", car, 90_000, 25))
    bo.propose(85_000, 25)
    expect ann.send(Server.ranking.for_car(car)).ranked.map(it => it.offer.price)
      == [90_000, 85_000]
  })
}

type Ending = lapsed | declined | too_late | day_passed

test "an offer that's over isn't shown as the best, though the seller has countered it"
    with scenarios, test_tabs {
  play(() => {
    (ann, car) = anns_prado()
    (bo, cy) = (bidder("bo", car, 90_000, 9), bidder("cy", car, 99_000, 11))
    match each(Ending.lapsed, Ending.declined, Ending.too_late, Ending.day_passed) {
      :lapsed => for is_paused in [true, false] {
        ann.send(Server.listings.set_paused(car, is_paused))
      }
      :declined => cy.seen_by(ann).decide(:decline)
      :too_late => move_last_safe_day(ann, car, from: 25, to: 10)
      :day_passed => {
        cy.propose(99_000, 1)
        wait(12h)
      }
    }

    bo.propose(90_000, 9)
    last_day = cy.thread().summary.advert.departure.last_safe_day.day
    cy.seen_by(ann).propose(99_500, last_day)
    tab = ann.open_tab("/cars/{car}")
    expect tab.texts(css(".row-link")) == ["bo"]
    expect tab.texts(css(".stage")) == ["Your turn", "You countered"]
    tab.click("bo")
    expect tab.count(css(".equal-price")) == 1
    tab.visit("/selling")
    expect tab.texts(css(".figure")) == ["AED 87,150 after rental, from 1 offer"]
    cy.decide(:accept)
  })
}
