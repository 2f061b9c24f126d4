// What a change to a listing does to the offers that were made on it.
import calls { Edit }
import test_tabs
import server/scenarios { becomes_true }
import ../share/cars { Advert }
import ../share/pricing { terms }
import ./account { joined }
import ./listings { prado }
import ./main { play }
import ./negotiations { anns_prado, bidder }
import ./photos { adding_photo, first_photo }

fn flooded() -> Advert { Advert { ..prado(), description: "Flood damaged" } }

test "a buyer isn't held to an offer once the description has changed" with scenarios {
  play(() => {
    (ann, car) = anns_prado()
    bo = bidder("bo", car, 92_000, 5)
    _ = ann.send(Server.listings.update(car, Edit.of(prado(), flooded())))
    expect bo.seen_by(ann).decide(:accept) fails e
      and e.message == "The listing has changed since that offer."
  })
}

test "a buyer isn't held to an offer once a photo has been removed" with scenarios {
  play(() => {
    (ann, car) = anns_prado()
    ann.send(adding_photo(car))
    bo = bidder("bo", car, 92_000, 5)
    ann.send(Server.photos.remove(car, first_photo(ann, car)))
    expect bo.seen_by(ann).decide(:accept) fails e
      and e.message == "The listing has changed since that offer."
  })
}

test "nothing is sent from a screen that showed a removed photo, or the old description"
    with scenarios, test_tabs {
  play(() => {
    (ann, car) = anns_prado()
    for _ in 0..2 { ann.send(adding_photo(car)) }
    bo = bidder("bo", car, 92_000, 5)
    bo.seen_by(ann).propose(90_000, 20)
    (accept, seen) = (bo.deciding(:accept), bo.seen())
    tab = joined("cy").open_tab("/cars/{car}")
    if each(true, false) {
      ann.send(Server.photos.remove(car, first_photo(ann, car)))
    } else {
      _ = ann.send(Server.listings.update(car, Edit.of(prado(), flooded())))
    }

    expect bo.client.send(accept) fails e and e.code == "changed_elsewhere"
    expect bo.client.send(Server.negotiations.propose(seen, terms(91_000, 20))) fails e
      and e.code == "changed_elsewhere"
    expect bo.decide(:accept) fails e and e.message == "The listing has changed since that offer."
    expect bidder("di", car, 88_000, 25) fails e and e.code == "changed_elsewhere"

    tab.click("Send offer")
    expect not tab.is_visible("Offer sent")
    tab.click("Send offer")
    expect tab.is_visible("Offer sent")
  })
}

test "a new photo, price or area outdates no screen, and nor does removing a photo that has gone"
    with scenarios, test_tabs {
  play(() => {
    (ann, car) = anns_prado()
    bo = bidder("bo", car, 92_000, 5)
    bo.seen_by(ann).propose(90_000, 20)
    (accept, tab) = (bo.deciding(:accept), joined("cy").open_tab("/cars/{car}"))
    ann.send(adding_photo(car))
    ann.send(Server.photos.remove(car, "gone"))
    cheaper = Advert { ..prado(), asking_price: 93_000, area: "JLT" }
    _ = ann.send(Server.listings.update(car, Edit.of(prado(), cheaper)))
    expect becomes_true(15s, () => tab.is_visible("JLT · listed by ann"))
    tab.click("Send offer")
    expect tab.is_visible("Offer sent")
    bo.client.send(accept)
  })
}
