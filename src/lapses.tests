// What a change to a listing does to the offers that were made on it.
import calls { Edit }
import test_tabs { css }
import server/scenarios { TestClient, becomes_true }
import ../share/cars { Advert }
import ../share/pricing { terms }
import ./account { joined }
import ./listings { prado }
import ./main { play }
import ./negotiations { anns_prado, bidder }
import ./photos { adding_photo, first_photo }

fn flooded() -> Advert { Advert { ..prado(), description: "Flood damaged" } }

test "a buyer isn't held to an offer once the description has changed" with scenarios {
  play(() => {
    (ann, car) = anns_prado()
    bo = bidder("bo", car, 92_000, 5)
    _ = ann.send(Server.listings.update(car, Edit.of(prado(), flooded()), warned_of: 1))
    expect bo.seen_by(ann).decide(:accept) fails e
      and e.message == "The listing has changed since that offer."
  })
}

test "a buyer isn't held to an offer once a photo has been removed" with scenarios {
  play(() => {
    (ann, car) = anns_prado()
    ann.send(adding_photo(car))
    bo = bidder("bo", car, 92_000, 5)
    ann.send(Server.photos.remove(car, first_photo(ann, car), warned_of: 1))
    expect bo.seen_by(ann).decide(:accept) fails e
      and e.message == "The listing has changed since that offer."
  })
}

test "nothing is sent from a screen that showed a removed photo, or the old description"
    with scenarios, test_tabs {
  play(() => {
    (ann, car) = anns_prado()
    for _ in 0..2 { ann.send(adding_photo(car)) }
    bo = bidder("bo", car, 92_000, 5)
    bo.seen_by(ann).propose(90_000, 20)
    (accept, seen) = (bo.deciding(:accept), bo.seen())
    tab = joined("cy").open_tab("/cars/{car}")
    if each(true, false) {
      ann.send(Server.photos.remove(car, first_photo(ann, car), warned_of: 1))
    } else {
      _ = ann.send(Server.listings.update(car, Edit.of(prado(), flooded()), warned_of: 1))
    }

    expect bo.client.send(accept) fails e and e.code == "changed_elsewhere"
    expect bo.client.send(Server.negotiations.propose(seen, terms(91_000, 20))) fails e
      and e.code == "changed_elsewhere"
    expect bo.decide(:accept) fails e and e.message == "The listing has changed since that offer."
    expect bidder("di", car, 88_000, 25) fails e and e.code == "changed_elsewhere"

    tab.click("Send offer")
    expect not tab.is_visible("Offer sent")
    tab.click("Send offer")
    expect tab.is_visible("Offer sent")
  })
}

test "a new photo, price or area outdates no screen, and nor does removing a photo that has gone"
    with scenarios, test_tabs {
  play(() => {
    (ann, car) = anns_prado()
    bo = bidder("bo", car, 92_000, 5)
    bo.seen_by(ann).propose(90_000, 20)
    (accept, tab) = (bo.deciding(:accept), joined("cy").open_tab("/cars/{car}"))
    ann.send(adding_photo(car))
    ann.send(Server.photos.remove(car, "gone"))
    cheaper = Advert { ..prado(), asking_price: 93_000, area: "JLT" }
    _ = ann.send(Server.listings.update(car, Edit.of(prado(), cheaper)))
    expect becomes_true(15s, () => tab.is_visible("JLT · listed by ann"))
    tab.click("Send offer")
    expect tab.is_visible("Offer sent")
    bo.client.send(accept)
  })
}

fn kept(seller: TestClient, car_id: Str) -> List<Text> {
  seller.open_tab("/cars/{car_id}").texts(css(".kept"))
}

test "a seller is told how many offers a new description will lapse, and can back out"
    with scenarios, test_tabs {
  play(() => {
    (ann, car) = anns_prado()
    (bo, cy) = (bidder("bo", car, 92_000, 5), bidder("cy", car, 88_000, 25))
    tab = ann.open_tab("/cars/{car}/edit")
    tab.type("Asking price (AED)", "93000")
    tab.click("Save")
    ann.send(adding_photo(car))
    expect tab.is_visible("AED 93,000") and kept(ann, car) == ["AED 88,550", "AED 87,550"]

    tab.click("Edit")
    tab.type("Description", "Flood damaged")
    tab.click("Save")
    expect tab.has_text(css("dialog"), "2 offers will lapse")
    tab.click(css("dialog button", text: "Cancel"))
    expect tab.value("Description") == "Flood damaged"
    expect ann.send(Server.listings.one(car)).advert.description == prado().description
    expect kept(ann, car) == ["AED 88,550", "AED 87,550"]

    tab.click("Save")
    tab.click("Yes, save them")
    expect tab.texts(css(".description")) == ["Flood damaged"] and kept(ann, car).is_empty()

    // Nothing is left to lapse, so she isn't asked.
    tab.click("Edit")
    tab.type("Description", prado().description)
    tab.click("Save")
    expect tab.texts(css(".description")) == [prado().description]
    for buyer in [bo, cy] {
      expect buyer.seen_by(ann).decide(:accept) fails e
        and e.message == "The listing has changed since that offer."
    }

    bo.propose(92_000, 5)
    expect kept(ann, car) == ["AED 88,550"]
  })
}

test "a photo isn't removed if more offers would lapse than the seller was told of"
    with scenarios, test_tabs {
  play(() => {
    (ann, car) = anns_prado()
    ann.send(adding_photo(car))
    bo = bidder("bo", car, 92_000, 5)
    tab = ann.open_tab("/cars/{car}")
    tab.click("Remove photo 1")
    expect tab.has_text(css("dialog"), "1 offer will lapse")
    tab.click(css("dialog button", text: "Cancel"))
    tab.click("Remove photo 1")
    _ = bidder("cy", car, 88_000, 25)
    tab.click("Yes, remove it")
    expect tab.has_text(css("#notices"), "2 offers will lapse if you try again.")
    expect bo.stage() is :offered

    tab.click("Remove photo 1")
    expect tab.has_text(css("dialog"), "2 offers will lapse")
    tab.click("Yes, remove it")
    expect bo.stage() is :outdated and not tab.is_visible("Remove photo 1")
  })
}
