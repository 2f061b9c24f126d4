// What happens to an account's cars, offers and deals while staff have disabled it.
import server/scenarios
import ./account { signed_in }
import ./board { Search }
import ./main { play }
import ./negotiations { anns_prado, bidder }
import ./people { set_disabled_by_name }
import ./ranking

test "a disabled buyer's offer isn't ranked, and can't be accepted" with scenarios {
  play(() => {
    (ann, car) = anns_prado()
    (bo, _) = (bidder("bo", car, 92_000, 5), bidder("cy", car, 88_000, 25))
    set_disabled_by_name(signed_in("admin"), "bo", true)
    expect ann.send(Server.ranking.for_car(car)).ranked.map(it => it.other_name) == ["cy"]
    expect bo.seen_by(ann).decide(:accept) fails e and e.kind is :invalid
  })
}

test "a disabled seller's car is off the board, and takes no offers" with scenarios {
  play(() => {
    ((_, car), admin) = (anns_prado(), signed_in("admin"))
    set_disabled_by_name(admin, "ann", true)
    expect admin.send(Server.board.find(Search {})).total == 0
    expect bidder("cy", car, 88_000, 25) fails e and e.message == "That car isn't on the board."
  })
}
