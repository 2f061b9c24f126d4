// What a change to a listing does to the offers that were made on it.
import calls { Edit }
import server/scenarios
import ../share/cars { Advert }
import ./listings { prado }
import ./main { play }
import ./negotiations { anns_prado, bidder }
import ./photos { adding_photo }

fn flooded() -> Advert { Advert { ..prado(), description: "Flood damaged" } }

test "a buyer isn't held to an offer once the description has changed" with scenarios {
  play(() => {
    (ann, car) = anns_prado()
    bo = bidder("bo", car, 92_000, 5)
    _ = ann.send(Server.listings.update(car, Edit.of(prado(), flooded())))
    expect bo.seen_by(ann).decide(:accept) fails e
      and e.message == "The listing has changed since that offer."
  })
}

test "a buyer isn't held to an offer once a photo has been removed" with scenarios {
  play(() => {
    (ann, car) = anns_prado()
    ann.send(adding_photo(car))
    bo = bidder("bo", car, 92_000, 5)
    ann.send(Server.photos.remove(car, ann.send(Server.listings.one(car)).photos[0].id))
    expect bo.seen_by(ann).decide(:accept) fails e
      and e.message == "The listing has changed since that offer."
  })
}
