// Telling a buyer that a car has changed since their last offer.
import calls { Edit }
import test_tabs { BrowserTab, css }
import server/scenarios { TestClient }
import ../share/calendar { march }
import ../share/cars { Advert }
import ../share/moves { MoveKind }
import ./listings { prado }
import ./main { play }
import ./negotiations { Party, anns_prado, bidder }
import ./photos { adding_photo, first_photo }

const notice =
  "The listing has changed since your last offer. Read it again before you make another."

fn is_told(tab: BrowserTab) -> Bool { tab.screen().contains("has changed since your") }

type Ending = declined | withdrawn | called_off

// Returns Ann, and Bo, whose negotiation has ended. Her car has a photo.
fn after_ending() -> (TestClient, Party) {
  (ann, car) = anns_prado()
  ann.send(adding_photo(car))
  bo = bidder("bo", car, 92_000, 5)
  match each(Ending.declined, :withdrawn, :called_off) {
    :declined => bo.seen_by(ann).decide(:decline)
    :withdrawn => bo.decide(:withdraw)
    :called_off => for kind in [MoveKind.accept, :call_off] { bo.seen_by(ann).decide(kind) }
  }

  (ann, bo)
}

fn update(ann: TestClient, car_id: Str, change: fn(edit Advert)) {
  var advert = prado()
  change(edit advert)
  _ = ann.send(Server.listings.update(car_id, Edit.of(prado(), advert)))
}

test "a returning buyer is told that the car has changed, until they offer again"
    with scenarios, test_tabs {
  play(() => {
    (ann, bo) = after_ending()
    match each(0..3) {
      0 => update(ann, bo.car_id, it => { it.description = "Flood damage." })
      1 => update(ann, bo.car_id, it => { it.car.kilometers = 286_000 })
      else => ann.send(Server.photos.remove(bo.car_id, first_photo(ann, bo.car_id)))
    }

    tab = bo.open_tab()
    expect tab.texts(css(".alert:has(~ .proposal)")) == [notice]
    expect tab.attribute(css(".alert a"), "href") == "/cars/{bo.car_id}"
    expect not is_told(bo.seen_by(ann).open_tab())
    tab.click("Send offer")
    expect bo.stage() is :offered and not is_told(tab)
  })
}

test "no other change brings that notice, even with a counteroffer" with scenarios, test_tabs {
  play(() => {
    (ann, bo) = after_ending()
    update(ann, bo.car_id, it => {
      it.asking_price = 93_000
      it.area = "JLT"
      it.departure.flight = march(31)
    })

    ann.send(adding_photo(bo.car_id))
    for is_paused in [true, false] { ann.send(Server.listings.set_paused(bo.car_id, is_paused)) }
    expect not is_told(bo.open_tab())
    if bo.seen_by(ann).thread().summary.choices.has(:propose) {
      bo.seen_by(ann).propose(93_000, 20)
      expect not is_told(bo.open_tab())
    }
  })
}
