// What the page shows about backups.
import test_tabs { css }
import server/scenarios { becomes_true, wait }
import ./account { joined, signed_in }
import ./backups { promised_prado }
import ./main { play }
import ./negotiations { anns_prado, bidder }
import ./ranking
import ./listings

const notice = "so your offer is a backup. It can be accepted if that deal falls through."

test "a screen that showed the car for sale sends nothing until it has said that it's a backup"
    with scenarios, test_tabs {
  play(() => {
    (ann, car) = anns_prado()
    bilal = bidder("bilal", car, 92_000, 20)
    tab = joined("erin").open_tab("/cars/{car}")
    expect tab.count(css(".backup-notice")) == 0
    bilal.seen_by(ann).decide(:accept)
    ann.send(Server.backups.turn_on(car))
    tab.click("Send offer")
    expect ann.send(Server.ranking.for_car(car)).ranked.is_empty()
    expect tab.has_text(css(".backup-notice"), notice) and tab.is_visible("Make a backup offer")
    tab.click("Send offer")
    expect tab.texts(css(".stage")) == ["Backup offer"]
  })
}

test "a bidder makes a backup, and can accept its counteroffer once the deal is called off"
    with scenarios, test_tabs {
  play(() => {
    deal = promised_prado()
    deal.turn_on()
    tab = deal.chen.open_tab()
    expect tab.texts(css(".stage")) == ["Lapsed"] and tab.has_text(css(".backup-notice"), notice)
    tab.click("Send offer")
    expect tab.is_visible(
      "You've sent this to ann. It's a backup, which can be accepted if the deal falls through."
    )

    deal.chen.seen_by(deal.ann).propose(89_000, 25)
    expect becomes_true(15s, () => tab.texts(css(".stage")) == ["Backup counteroffer"])
    expect tab.texts(css(".decisions button")) == ["Decline"] and tab.count(css(".count")) == 0
    deal.bilal.decide(:call_off)
    expect becomes_true(15s, () => tab.texts(css(".stage")) == ["Your turn"])
    expect tab.count(css(".backup-notice")) == 0
    tab.click("Accept")
    tab.click("Yes, accept")
    expect deal.chen.stage() is :agreed
  })
}

type Ending = turned_off | made_final | taken_down

test "however backups end, their buyers are shown the same words" with scenarios, test_tabs {
  play(() => {
    (deal, admin) = (promised_prado(), signed_in("admin"))
    _ = deal.line_up_backups()
    wait(24h * 20)
    match each(Ending.turned_off, Ending.made_final, Ending.taken_down) {
      :turned_off => deal.turn_off(warned_of: 1)
      :made_final => {
        deal.bilal.decide(:confirm)
        deal.bilal.seen_by(deal.ann).decide(:complete)
      }
      :taken_down => {
        staff = admin.open_tab("/cars/{deal.car}")
        staff.click("Take down")
        expect staff.has_text(css("dialog"), "Its deal stays.")
        staff.click("Yes, take it down")
      }
    }

    tab = deal.chen.client.open_tab("/cars/{deal.car}")
    expect tab.texts(css("main .alert")) == ["Promised to a buyer."]
    expect tab.texts(css(".stage")) == ["Sold to another"]
    expect tab.texts(css("main [role=status]"))
      == ["This has lapsed, and the car is promised to another buyer."]
  })
}

test "the deal's buyer is shown that backups are on, or that the car was taken down"
    with scenarios, test_tabs {
  play(() => {
    deal = promised_prado()
    tab = deal.bilal.open_tab()
    expect not tab.screen().contains("backup")
    deal.turn_on()
    expect becomes_true(15s, () => tab.has_text(css(".standing"), "ann is taking backup offers"))
    expect tab.texts(css(".stage")) == ["Agreed"] and not tab.is_visible("Send offer")
    signed_in("admin").send(Server.listings.take_down(deal.car))
    expect becomes_true(15s, () => tab.has_text(css(".standing"), "Staff have taken the listing"))
    expect not tab.screen().contains("backup")
  })
}
