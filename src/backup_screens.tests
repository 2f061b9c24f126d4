// What the page shows about backups.
import test_tabs { css }
import server/scenarios { becomes_true, wait }
import ./account { joined, signed_in }
import ./backups { promised_prado }
import ./main { play }
import ./negotiations { anns_prado, bidder }
import ./ranking
import ./listings

const notice = "so your offer is a backup. It can be accepted if that deal falls through."

test "a screen that showed the car for sale sends nothing until it has said that it's a backup"
    with scenarios, test_tabs {
  play(() => {
    (ann, car) = anns_prado()
    bilal = bidder("bilal", car, 92_000, 20)
    tab = joined("erin").open_tab("/cars/{car}")
    expect tab.count(css(".backup-notice")) == 0
    bilal.seen_by(ann).decide(:accept)
    ann.send(Server.backups.turn_on(car))
    tab.click("Send offer")
    expect ann.send(Server.ranking.for_car(car)).ranked.is_empty()
    expect tab.has_text(css(".backup-notice"), notice) and tab.is_visible("Make a backup offer")
    tab.click("Send offer")
    expect tab.texts(css(".stage")) == ["Backup offer"]
  })
}

test "a bidder makes a backup, and can accept its counteroffer once the deal is called off"
    with scenarios, test_tabs {
  play(() => {
    deal = promised_prado()
    deal.turn_on()
    tab = deal.chen.open_tab()
    expect tab.texts(css(".stage")) == ["Lapsed"] and tab.has_text(css(".backup-notice"), notice)
    tab.click("Send offer")
    expect tab.is_visible(
      "You've sent this to ann. It's a backup, which can be accepted if the deal falls through."
    )

    deal.chen.seen_by(deal.ann).propose(89_000, 25)
    expect becomes_true(15s, () => tab.texts(css(".stage")) == ["Backup counteroffer"])
    expect tab.texts(css(".decisions button")) == ["Decline"] and tab.count(css(".count")) == 0
    deal.bilal.decide(:call_off)
    expect becomes_true(15s, () => tab.texts(css(".stage")) == ["Your turn"])
    expect tab.count(css(".backup-notice")) == 0
    tab.click("Accept")
    tab.click("Yes, accept")
    expect deal.chen.stage() is :agreed
  })
}

type Ending = turned_off | made_final | taken_down

test "however backups end, their buyers are shown the same words" with scenarios, test_tabs {
  play(() => {
    (deal, admin) = (promised_prado(), signed_in("admin"))
    _ = deal.line_up_backups()
    wait(24h * 20)
    match each(Ending.turned_off, Ending.made_final, Ending.taken_down) {
      :turned_off => deal.turn_off(warned_of: 1)
      :made_final => {
        deal.bilal.decide(:confirm)
        deal.bilal.seen_by(deal.ann).decide(:complete)
      }
      :taken_down => {
        staff = admin.open_tab("/cars/{deal.car}")
        staff.click("Take down")
        expect staff.has_text(css("dialog"), "Its deal stays.")
        staff.click("Yes, take it down")
      }
    }

    tab = deal.chen.client.open_tab("/cars/{deal.car}")
    expect tab.texts(css("main .alert")) == ["Promised to a buyer."]
    expect tab.texts(css(".stage")) == ["Sold to another"]
    expect tab.texts(css("main [role=status]"))
      == ["This has lapsed, and the car is promised to another buyer."]
  })
}

test "the deal's buyer is shown that backups are on, or that the car was taken down"
    with scenarios, test_tabs {
  play(() => {
    deal = promised_prado()
    tab = deal.bilal.open_tab()
    expect not tab.screen().contains("backup")
    deal.turn_on()
    expect becomes_true(15s, () => tab.has_text(css(".standing"), "ann is taking backup offers"))
    expect tab.texts(css(".stage")) == ["Agreed"] and not tab.is_visible("Send offer")
    signed_in("admin").send(Server.listings.take_down(deal.car))
    expect becomes_true(15s, () => tab.has_text(css(".standing"), "Staff have taken the listing"))
    expect not tab.screen().contains("backup")
  })
}

test "a seller turns backups on, and sees each against the deal" with scenarios, test_tabs {
  play(() => {
    deal = promised_prado()
    tab = deal.ann.open_tab("/cars/{deal.car}")
    tab.click("Take backup offers")
    tab.click("Yes, take backups")
    expect tab.has_text(css(".empty"), "No backup offers yet.") and not tab.is_visible("Edit")
    dina = deal.line_up_backups()
    expect becomes_true(15s, () => tab.texts(css(".row-link")) == ["chen", "dina"])
    expect tab.texts(css(".kept")) == ["AED 87,550", "AED 86,800"]
    expect tab.texts(css(".gain"))
      == ["AED 3,250 less than the deal", "AED 4,000 less than the deal"]
    expect tab.texts(css(".stage")) == ["Agreed", "Backup offer", "Backup offer"]
    tab.visit("/selling")
    expect tab.texts(css(".figure")) == ["AED 90,800 after rental"]
      and tab.count(css(".count")) == 0

    tab.visit("/cars/{deal.car}/offers/{dina.buyer_id}")
    expect tab.texts(css(".decisions button")) == ["Decline"]
    expect tab.texts(css(".equal-price strong")) == ["AED 87,250", "AED 88,000"]
    deal.chen.propose(92_000, 25)
    dina.propose(91_250, 25)
    tab.visit("/cars/{deal.car}")
    expect tab.texts(css(".kept")) == ["AED 91,550", "AED 90,800"]
    expect tab.texts(css(".gain")) == ["AED 750 more than the deal", "the same as the deal"]
  })
}

test "a seller is warned before turning backups off, and can back out" with scenarios, test_tabs {
  play(() => {
    deal = promised_prado()
    _ = deal.line_up_backups()
    tab = deal.ann.open_tab("/cars/{deal.car}")
    tab.click("Stop taking backups")
    expect tab.has_text(css("dialog"), "2 offers will lapse")
    tab.click(css("dialog button", text: "Cancel"))
    expect deal.ranked().size == 2
    tab.click("Stop taking backups")
    tab.click("Yes, stop")
    expect not deal.is_on_board() and tab.count(css(".kept")) == 0
    expect tab.is_visible("Take backup offers")
    tab.close()
    wait(24h * 25)
    late = deal.ann.open_tab("/cars/{deal.car}")
    expect late.is_visible("Open the deal") and not late.is_visible("Take backup offers")
  })
}

test "before calling off, a seller is shown what the best backup would leave"
    with scenarios, test_tabs {
  play(() => {
    deal = promised_prado()
    _ = deal.line_up_backups()
    wait(24h * 11)
    tab = deal.bilal.seen_by(deal.ann).open_tab()
    tab.click("Call off the deal")
    expect tab.has_text(css("dialog"), "Your best backup would leave you AED 87,550.")
    tab.click(css("dialog button", text: "Cancel"))

    buyer = deal.bilal.open_tab()
    buyer.click("Call off the deal")
    expect buyer.texts(css("dialog p")) == ["AED 92,000 on Sat 20 Mar. The car goes back on sale."]
    buyer.click("Yes, call off the deal")
    tab.visit("/cars/{deal.car}")
    expect tab.texts(css(".kept")) == ["AED 87,550"] and tab.count(css(".gain")) == 0
    expect tab.texts(css(".stage")) == ["Your turn", "Ended", "Day passed"]
    tab.click("chen")
    tab.click("Accept")
    tab.click("Yes, accept")
    expect deal.chen.stage() is :agreed
  })
}

test "a seller who's calling off is asked again if the best backup has just gone"
    with scenarios, test_tabs {
  play(() => {
    deal = promised_prado()
    deal.turn_on()
    deal.chen.propose(88_000, 25)
    tab = deal.bilal.seen_by(deal.ann).open_tab()
    tab.click("Call off the deal")
    deal.chen.decide(:withdraw)
    tab.click("Yes, call off the deal")
    expect tab.has_text(css("dialog"), "You have no backup offer.")
      and deal.bilal.stage() is :agreed
    tab.click("Yes, call off the deal")
    expect deal.bilal.stage() is :ended
  })
}
