import test_tabs { css }
import server/scenarios { becomes_true }
import ./account { joined }
import ./listings { prado }
import ./main { play }
import ./negotiations { anns_prado, bidder }

test "a seller sees each car's best offer, and then its deal" with scenarios, test_tabs {
  play(() => {
    (ann, car) = anns_prado()
    _ = ann.send(Server.listings.add(prado()))
    bo = bidder("bo", car, 92_000, 5)
    _ = [bidder("cy", car, 90_500, 22), bidder("di", car, 88_000, 25)]
    bo.seen_by(ann).propose(93_000, 20)
    _ = bo.client.send(Server.listings.add(prado()))
    tab = ann.open_tab("/selling")
    expect tab.texts(css(".figure"))
      == ["No open offers", "AED 89,600 after rental, the best of 3 offers"]
    expect tab.is_visible("2 to answer") and tab.texts(css("[href='/selling'] .count")) == ["2"]

    bo.decide(:accept)
    expect becomes_true(15s, () => tab.count(css(".count")) == 0)
    expect tab.texts(css(".figure")) == ["No open offers", "AED 91,800 after rental"]
    tab.visit("/cars/{car}")
    expect tab.texts(css(".deal dd")) == ["AED 93,000", "−AED 1,200", "AED 91,800"]
    expect tab.texts(css(".stage")) == ["Agreed", "Sold to another", "Sold to another"]
  })
}

test "a buyer sees only their own negotiations, and whose turn it is" with scenarios, test_tabs {
  play(() => {
    (ann, car) = anns_prado()
    (bo, cy) = (bidder("bo", car, 92_000, 5), bidder("cy", car, 90_500, 22))
    bo.seen_by(ann).propose(89_750, 20)
    tab = bo.client.open_tab("/buying")
    expect tab.texts(css(".figure")) == ["AED 89,750 on Sat 20 Mar"]
    expect tab.is_visible("Your turn") and tab.texts(css("[href='/buying'] .count")) == ["1"]
    cy.seen_by(ann).decide(:accept)
    expect becomes_true(15s, () => tab.is_visible("Sold to another"))

    newcomer = joined("di").open_tab("/buying")
    expect newcomer.is_visible("You haven't made an offer yet.")
    newcomer.click("Selling")
    expect newcomer.is_visible("List your car")
  })
}
