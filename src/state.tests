// These tests break each rule in `State.rules` on purpose. The mutations never do, so nothing else
// would notice if a rule were weakened or removed.
import ./listings { prado }

fn anns_car() -> Listing { Listing { seller_id: "ann", advert: prado() } }

// Returns whether the rules let `user_id` make this edit, starting from a State in which Ann has
// one car.
fn is_allowed(user_id: Str, role: Int = 0, make_edit: fn(edit State)) -> Bool {
  var before = State {}
  before.listings.insert("car", anns_car())
  var after = copy before, tx = saved_state.fake_tx(user_id, Moment.epoch(), role)
  make_edit(edit after)
  saved_state.run_rules(before, after, edit tx)
  tx.broken_rule is none  // It's an Error, whose text() is the rule's message, or else its name.
}

test "only staff can set someone else's name" {
  expect is_allowed("ann", current => current.names.put("ann", "Ann"))
  expect not is_allowed("bo", current => current.names.put("ann", "Ann"))
  expect is_allowed("bo", Role.staff.rank(), current => current.names.put("ann", "Ann"))
}

test "only its seller can change a listing" {
  cheaper = Listing { ..anns_car(), advert: Advert { ..prado(), asking_price: 1 } }
  expect is_allowed("ann", current => current.listings.put(each("car", "new"), cheaper))
  expect not is_allowed("bo", current => current.listings.put(each("car", "new"), cheaper))
  expect not is_allowed("bo", current => current.listings.put("car", Listing {
    ..cheaper,
    seller_id: "bo",
  }))

  expect not is_allowed("bo", current => current.listings.remove("car"))
}
