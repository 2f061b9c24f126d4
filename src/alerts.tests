import server/scenarios { Checkpoint, checkpoint, wait }
import ./main { play }
import ./negotiations { anns_prado, bidder }

// The first line of each mail to someone that has this link.
pub fn alerts_to(name: Str, link: Str, since: Checkpoint) -> List<Text> {
  since.outgoing_calls("MAIL {name}@example.com")
    .filter(sent => sent.body.contains(link))
    .map(sent => Text(sent.body.lines()[0]))
}

test "each side is mailed about the other's actions, once for a run, and always about a deal"
    with scenarios {
  play(() => {
    ((ann, car), since) = (anns_prado(), checkpoint())
    bo = bidder("bo", car, 92_000, 5)
    bo.propose(92_500, 5)
    bo.client.send(Server.chat.send(car, bo.buyer_id, "I can pay cash."))
    wait(2h)
    bo.client.send(Server.chat.send(car, bo.buyer_id, "Any news?"))
    bo.seen_by(ann).propose(90_000, 20)
    for kind in [MoveKind.accept, MoveKind.call_off] {
      wait(1m)
      bo.decide(kind)
    }

    wait(1m)
    link: Text = "https://app.example/cars/{car}/offers/{bo.buyer_id}"
    expect alerts_to("bo", link, since) == ["You have a counteroffer."]
    expect alerts_to("ann", link, since) == [
      "You have an offer for your car.",
      "You have a message.",
      "Your offer was accepted.",
      "Your deal was called off.",
    ]
  })
}

test "a counteroffer that follows a decline is mailed, and one that replaces it isn't"
    with scenarios {
  play(() => {
    ((ann, car), since) = (anns_prado(), checkpoint())
    seller = bidder("bo", car, 92_000, 5).seen_by(ann)
    seller.decide(:decline)
    wait(2m)
    seller.write("On second thought…")
    wait(2m)
    for price in [93_000, 92_500] {
      seller.propose(price, 20)
      wait(1m)
    }

    expect alerts_to("bo", car, since) == ["Your offer was declined.", "You have a counteroffer."]
  })
}
