import ../share/calendar { march }
import ../share/pricing { terms }
import ./listings { prado }

fn for_sale() -> Listing { Listing { seller_id: "ann", advert: prado() } }

pub fn move_of(by: Side, kind: MoveKind, day: Int = 10) -> Move {
  Move { kind, by, terms: terms(90_000, day), at: Moment.epoch(), edition: 1, revision: 0 }
}

fn choices(latest: Move, side: Side, today: Int = 1) -> List<MoveKind> {
  MoveKind.all.filter(
    kind => refusal(for_sale(), Parties {}, latest, side, kind, march(today)) is none
  )
}

test "a proposal is answered by the other side, and withdrawn by its own" {
  (own, other) = each((Side.buyer, Side.seller), (Side.seller, Side.buyer))
  expect choices(move_of(own, :propose), other) == [:propose, :accept, :decline]
  expect choices(move_of(own, :propose), own) == [:propose, :withdraw]
}

test "a buyer who has walked away is left alone, but may come back" {
  kind = each(MoveKind.decline, MoveKind.withdraw, MoveKind.call_off)
  expect choices(move_of(:buyer, kind), :seller).is_empty()
  expect choices(move_of(:buyer, kind), :buyer) == [:propose]
  expect choices(move_of(:seller, kind), each(Side.buyer, Side.seller)) == [:propose]
}

test "either side can call off a deal, until both confirm the handover on its day or later" {
  (own, other) = each((Side.buyer, Side.seller), (Side.seller, Side.buyer))
  deal = move_of(each(own, other), :accept)
  expect choices(deal, own, today: 9) == [:call_off]
  expect choices(deal, own, today: each(10, 31)) == [:call_off, :confirm]
  expect choices(move_of(own, :confirm), own, today: 10) == [:call_off]
  expect choices(move_of(own, :confirm), other, today: 10) == [:call_off, :complete]
  expect choices(move_of(own, :complete), each(own, other), today: 10).is_empty()
}

test "an offer stands through its handover day, unless the listing moves on" {
  offer = move_of(:buyer, :propose)
  expect stage(for_sale(), Parties {}, offer, march(10)) is :offered
  expect stage(for_sale(), Parties {}, offer, march(11)) is :expired
  expect stage(for_sale(), Parties {}, offer, march(26)) is :off_board
  expect stage(for_sale(), Parties {}, move_of(:seller, :propose, day: 25), march(1)) is :countered
  expect stage(for_sale(), Parties {}, move_of(:seller, :propose, day: 26), march(1)) is :too_late
  expect stage(Listing { ..for_sale(), edition: 2 }, Parties {}, offer, march(1)) is :outdated
  expect stage(Listing { ..for_sale(), status: :promised("cy") }, Parties {}, offer, march(1))
    is :sold
}
