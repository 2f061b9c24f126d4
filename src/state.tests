// These tests break each of the store's rules on purpose. The mutations never do, so nothing else
// would notice if a rule were weakened or removed.
import server/attachments { fake_file }
import ../share/calendar { march }
import ../share/moves { MoveKind }
import ./bargaining { move_of }
import ./listings { prado }

// Ann is selling a car. Bo and Cy have made offers, and she has countered Bo's twice.
fn haggling() -> State {
  var db = State {}
  db.listings.insert("car", Listing { seller_id: "ann", advert: prado() })
  for buyer in ["bo", "cy"] { force_move(edit db, buyer, move_of(:buyer, :propose)) }
  for day in [15, 20] { force_move(edit db, "bo", move_of(:seller, :propose, day)) }
  db
}

fn promised_to_bo() -> State {
  var db = haggling()
  force_deal(edit db, "bo", move_of(:buyer, :accept, 20))
  db
}

fn force_move(edit db: State, buyer_id: Str, latest: Move) {
  earlier = inside(db.negotiations.get(("car", buyer_id)))?.moves() else []
  db.put_negotiation("car", buyer_id, Negotiation { earlier, latest })
  if latest.kind is :propose {
    edit_sends(
      edit db,
      if latest.by is :buyer { buyer_id } else { "ann" },
      it => it.offers.push(test_time()),
    )
  }
}

fn test_time() -> Moment { march(2).start_of_day() }

fn edit_sends(edit db: State, user_id: Str, change: fn(edit Sends)) {
  var sent = db.sends_of(user_id)
  change(edit sent)
  db.sends.put(user_id, Private(user_id, sent))
}

fn force_deal(edit db: State, buyer_id: Str, acceptance: Move) {
  force_move(edit db, buyer_id, acceptance)
  set_status(edit db, :promised(buyer_id))
}

fn set_status(edit db: State, status: Status) {
  edit_car(edit db, listing => { listing = listing.with_status(status) })
}

fn edit_car(edit db: State, change: fn(edit Listing)) { _ = db.listings.update("car", change) }

// Returns the name of the rule that `user_id` would break by this edit on 2 March, if any.
fn broken_by(
  user_id: Str,
  before: State = haggling(),
  role: Role = :member,
  make_edit: fn(edit State),
) -> Text? {
  var after = copy before, tx = saved_state.fake_tx(user_id, test_time(), role.rank())
  make_edit(edit after)
  saved_state.run_rules(before, after, edit tx)
  tx.broken_rule.map(rule => "{rule.text()}")
}

test "only staff can set someone else's name" {
  expect broken_by("ann", db => db.names.put("ann", "Ann")) is none
  expect broken_by("bo", db => db.names.put("ann", "Ann")) is not none
  expect broken_by("bo", role: :staff, db => db.names.put("ann", "Ann")) is none
}

test "only its seller can change a listing" {
  rule = "only its seller can change a listing"
  cheaper = Listing { seller_id: "ann", advert: Advert { ..prado(), asking_price: 1 } }
  expect broken_by("ann", db => db.listings.put(each("car", "new"), cheaper)) is none
  expect broken_by("bo", db => db.listings.put(each("car", "new"), cheaper)) == rule
  expect broken_by("bo", db => edit_car(edit db, car => { car.seller_id = "bo" })) == rule
  expect broken_by("bo", db => db.listings.remove("car")) == rule
}

test "staff can only take a listing down, and its seller can't undo that" {
  expect broken_by("sam", role: :staff, db => set_status(edit db, :taken_down)) is none
  expect broken_by("sam", role: :staff, db => set_status(edit db, :paused)) is not none
  expect broken_by("bo", db => set_status(edit db, :taken_down)) is not none

  var down = haggling()
  set_status(edit down, :taken_down)
  expect broken_by("ann", down, db => set_status(edit db, :for_sale)) is not none
}

fn move_flight(edit db: State) {
  edit_car(edit db, car => { car.advert.departure.flight = march(31) })
}

test "only a promised car's departure can change, and only its seller changes it" {
  deal = each(promised_to_bo(), taking_backups())
  expect broken_by("ann", deal, db => move_flight(edit db)) is none
  expect broken_by(each("bo", "cy"), deal, each(Role.member, :admin), db => move_flight(edit db))
    == "only its seller can change a listing"
  expect broken_by("ann", deal, db => {
    if each(true, false) { move_flight(edit db) }
    edit_car(edit db, car => { car.advert.area = "JLT" })
  }) == "only a promised car's departure can change"
}

test "a departure changes alone, and not once the deal is final" {
  rule = "a departure changes alone, and not once the deal is final"
  var deal = promised_to_cy(2)
  expect broken_by("ann", deal, db => {
    move_flight(edit db)
    match each(0..3) {
      0 => force_end(edit db, move_of(:seller, :call_off, 2))
      1 => force_move(edit db, "cy", move_of(:seller, :confirm, 2))
      else => set_backups(edit db, :on)
    }
  }) == rule

  force_move(edit deal, "cy", move_of(:buyer, :confirm, 2))
  expect broken_by("ann", deal, db => move_flight(edit db)) is none
  force_move(edit deal, "cy", move_of(:seller, :complete, 2))
  expect broken_by("ann", deal, db => move_flight(edit db)) == rule
}

fn set_last_safe_day(edit db: State, day: Int) {
  edit_car(edit db, car => { car.advert.departure.last_safe_day = march(day) })
}

// An earlier release let Ann move her last safe day to the 12th, though Bo's deal is for the 20th.
pub fn promised_too_late() -> State {
  var db = promised_to_bo()
  set_last_safe_day(edit db, 12)
  db
}

test "a deal isn't put after the last safe day" {
  rule = "a deal isn't put after the last safe day"
  deal = each(promised_to_bo(), promised_too_late())
  expect broken_by("ann", deal, db => set_last_safe_day(edit db, 20)) is none
  expect broken_by("ann", deal, db => set_last_safe_day(edit db, 19)) == rule
  expect broken_by("ann", promised_too_late(), db => move_flight(edit db)) == rule
  expect broken_by("ann", promised_too_late(), db => set_backups(edit db, :on)) is none
  expect broken_by("ann", db => {
    force_deal(edit db, "cy", move_of(:seller, :accept, 10))
    set_last_safe_day(edit db, 9)
  }) == rule
}

fn force_photo(edit db: State) {
  db.photos.put(("car", "new"), SavedFile {
    name: "a.png",
    media_type: "image/png",
    file: fake_file(),
  })
}

test "only its seller changes a car's photos, and not once it's promised or taken down" {
  expect broken_by("ann", db => force_photo(edit db)) is none
  expect broken_by("bo", db => force_photo(edit db)) == "only its seller changes a car's photos"

  var down = haggling()
  set_status(edit down, :taken_down)
  expect broken_by("ann", each(down, promised_to_bo()), db => force_photo(edit db))
    == "a car that's promised or taken down keeps its photos"
}

test "offers lapse if the car changes" {
  expect broken_by("ann", db => edit_car(edit db, car => { car.advert.car.year = 2009 }))
    == "offers lapse if the car changes or leaves the board"
}

test "offers lapse if the description changes, but not if the price, area or departure does" {
  expect broken_by("ann", db => edit_car(edit db, car => { car.advert.description = "Flooded" }))
    == "offers lapse if the car changes or leaves the board"
  expect broken_by("ann", db => edit_car(edit db, car => {
    car.advert.asking_price = 1
    car.advert.area = "JLT"
    car.advert.departure.daily_rental = 0
  })) is none
}

test "offers lapse if a photo is removed" {
  var pictured = haggling()
  force_photo(edit pictured)
  expect broken_by("ann", pictured, db => db.photos.remove(("car", "new")))
    == "offers lapse if a photo is removed or replaced"
  expect broken_by("ann", pictured, db => {
    db.photos.remove(("car", "new"))
    edit_car(edit db, car => { car = car.revised() })
  }) is none
}

test "a change to the car outdates its screens" {
  expect broken_by("ann", db => edit_car(edit db, car => {
    car.advert.description = "Flooded"
    car.edition += 1
  })) == "a change to the car outdates its screens"
}

test "offers lapse if the car is paused" {
  expect broken_by("ann", db => set_status(edit db, :paused)) is none
  expect broken_by("ann", db => edit_car(edit db, car => { car.status = :paused }))
    == "offers lapse if the car changes or leaves the board"
}

fn due_on(day: Int) -> State {
  var db = haggling()
  edit_car(edit db, car => { car.advert.departure.last_safe_day = march(day) })
  db
}

test "offers lapse if the car comes back after its last safe day" {
  extended = Listing { seller_id: "ann", advert: prado() }
  relisted = Listing { ..extended, edition: 2 }
  expect broken_by("ann", due_on(2), db => db.listings.put("car", extended)) is none
  expect broken_by("ann", due_on(1), db => db.listings.put("car", relisted)) is none
  expect broken_by("ann", due_on(1), db => db.listings.put("car", extended))
    == "offers lapse if the car changes or leaves the board"
}

test "only its buyer and seller move in a negotiation, each in their own name" {
  rule = "only its buyer and seller move in a negotiation"
  (offer, counter) = (move_of(:buyer, :propose), move_of(:seller, :propose))
  expect broken_by("bo", db => force_move(edit db, "bo", offer)) is none
  expect broken_by(each("ann", "cy"), db => force_move(edit db, "bo", offer)) == rule
  expect broken_by(each("bo", "cy"), db => force_move(edit db, "bo", counter)) == rule
  expect broken_by("ann", db => force_move(edit db, "ann", offer)) == rule
}

test "what has been offered is never rewritten" {
  afresh = Negotiation { earlier: [], latest: move_of(:buyer, :propose) }
  expect broken_by("bo", db => db.put_negotiation("car", "bo", afresh))
    == "what has been offered is never rewritten"
}

test "a handover is between today and the last safe day" {
  expect broken_by("bo", db => force_move(edit db, "bo", move_of(:buyer, :propose, each(2, 25))))
    is none
  expect broken_by("bo", db => force_move(edit db, "bo", move_of(:buyer, :propose, each(1, 26))))
    == "a handover is between today and the last safe day"
}

test "a proposal notes the edition that's for sale" {
  rule = "a proposal notes the edition that's for sale"
  (user_id, side) = each(("bo", Side.buyer), ("ann", Side.seller))
  second = Move { ..move_of(side, :propose), edition: 2 }
  third = Move { ..second, edition: 3 }
  var listed = haggling()
  expect broken_by(user_id, listed, db => force_move(edit db, "bo", second)) == rule
  set_status(edit listed, :paused)
  expect broken_by(user_id, listed, db => force_move(edit db, "bo", second)) == rule
  set_status(edit listed, :for_sale)
  expect broken_by(user_id, listed, db => force_move(edit db, "bo", second)) == rule
  expect broken_by(user_id, listed, db => force_move(edit db, "bo", third)) is none
}

test "a proposal notes the car's revision" {
  offer = Move { ..move_of(:buyer, :propose), revision: each(none, some(1)) }
  expect broken_by("bo", db => force_move(edit db, "bo", offer))
    == "a proposal notes the car's revision"
}

test "an earlier release's offer counts as revised once the edition has moved on" {
  offer = Move { ..move_of(:buyer, :propose), revision: none }
  listing = Listing { seller_id: "ann", advert: prado(), revision: each(0, 3) }
  expect not listing.is_revised_since(offer) and listing.revised().is_revised_since(offer)
}

test "only the newest proposal can be accepted, and only by the other side" {
  rule = "only the newest proposal can be accepted"
  expect broken_by("bo", db => force_deal(edit db, "bo", move_of(:buyer, :accept, 20))) is none
  expect broken_by("bo", db => force_deal(edit db, "bo", move_of(:buyer, :accept, 15))) == rule
  expect broken_by("ann", db => force_deal(edit db, "bo", move_of(:seller, :accept, 20))) == rule
}

test "a car is promised to one buyer at a time" {
  acceptance = move_of(:seller, :accept)
  expect broken_by("ann", db => force_deal(edit db, "cy", acceptance)) is none

  expect broken_by("ann", db => force_move(edit db, "cy", acceptance))
    == "a deal's car is promised to its buyer"

  // Cy's offer is renewed, since another rule would stop Ann from accepting one that has lapsed.
  var promised = each(promised_to_bo(), taking_backups())
  edition = promised.listings.get("car")?.edition else never
  force_move(edit promised, "cy", Move { ..move_of(:buyer, :propose), edition })
  rule = "a backup never displaces a deal"
  expect broken_by("ann", promised, db => force_move(edit db, "cy", acceptance)) == rule
  expect broken_by("ann", promised, db => force_deal(edit db, "cy", acceptance)) == rule
  expect broken_by(
    "ann",
    promised,
    db => set_status(edit db, each(Status.for_sale, Status.promised("cy"))),
  ) == "a promise begins and ends with its deal"
  expect broken_by("di", db => set_status(edit db, :promised("di")))
    == "a promise begins and ends with its deal"
}

const ending_rule = "a deal is called off, or confirmed from its day"

// Ann has accepted Cy's offer for that day.
fn promised_to_cy(day: Int) -> State {
  var db = haggling()
  force_move(edit db, "cy", move_of(:buyer, :propose, day))
  force_deal(edit db, "cy", move_of(:seller, :accept, day))
  db
}

fn force_end(edit db: State, latest: Move) {
  force_move(edit db, "cy", latest)
  set_status(edit db, :for_sale)
}

test "either side confirms a handover, on the agreed terms and from its day" {
  (user_id, side) = each(("cy", Side.buyer), ("ann", Side.seller))
  (due, early) = (move_of(side, :confirm, 2), move_of(side, :confirm, 3))
  expect broken_by(user_id, promised_to_cy(2), db => force_move(edit db, "cy", due)) is none
  expect broken_by(user_id, promised_to_cy(3), db => force_move(edit db, "cy", each(due, early)))
    == ending_rule
}

test "neither side makes a deal final alone" {
  (anns, cys) = (move_of(:seller, :complete, 2), move_of(:buyer, :complete, 2))
  var deal = promised_to_cy(2)
  expect broken_by("ann", deal, db => force_move(edit db, "cy", anns)) == ending_rule
  expect broken_by("cy", deal, db => force_move(edit db, "cy", cys)) == ending_rule
  force_move(edit deal, "cy", move_of(:seller, :confirm, 2))
  expect broken_by("ann", deal, db => force_move(edit db, "cy", anns))
    == "neither side makes a deal final alone"
  expect broken_by("cy", deal, db => force_move(edit db, "cy", cys)) is none
}

test "a confirmation can't stand in for an acceptance" {
  kind = each(MoveKind.confirm, MoveKind.complete)
  expect broken_by("ann", db => force_deal(edit db, "cy", move_of(:seller, kind, 2))) == ending_rule
}

test "a deal ends only by being called off, and not once it's final" {
  call_off = move_of(:buyer, :call_off, 2)
  var deal = promised_to_cy(2)
  expect broken_by("cy", deal, db => force_end(edit db, call_off)) is none
  expect broken_by("cy", deal, db => force_end(edit db, move_of(:buyer, :withdraw, 2)))
    == ending_rule
  force_move(edit deal, "cy", move_of(:buyer, :confirm, 2))
  expect broken_by("cy", deal, db => force_end(edit db, call_off)) is none
  force_move(edit deal, "cy", move_of(:seller, :complete, 2))
  expect broken_by("cy", deal, db => force_end(edit db, call_off)) == ending_rule
}

test "a buyer who calls off a deal can only put the car back on sale" {
  expect broken_by("cy", promised_to_cy(2), db => {
    force_move(edit db, "cy", move_of(:buyer, :call_off, 2))
    set_status(edit db, each(Status.paused, Status.taken_down))
  }) == "only its seller can change a listing"
}

fn set_backups(edit db: State, backups: Backups) {
  edit_car(edit db, listing => { listing = listing.with_backups(backups) })
}

// The car is promised to Bo, and this is its third edition.
fn taking_backups() -> State {
  var db = promised_to_bo()
  set_backups(edit db, :on)
  db
}

test "only the seller turns backups on, during a deal" {
  rule = "only the seller turns backups on, during a deal"
  expect broken_by("ann", promised_to_bo(), db => set_backups(edit db, :on)) is none
  expect broken_by(each("bo", "cy"), promised_to_bo(), db => set_backups(edit db, :on)) is not none
  expect broken_by("ann", db => set_backups(edit db, :on)) == rule
  expect broken_by("bo", db => {
    force_deal(edit db, "bo", move_of(:buyer, :accept, 20))
    set_backups(edit db, :on)
  }) == rule

  var late = promised_to_bo()
  edit_car(edit late, car => { car.advert.departure.last_safe_day = march(1) })
  expect broken_by("ann", late, db => set_backups(edit db, :on)) == rule
}

test "a promised car takes proposals only while backups are on, and they lapse when those end" {
  second = Move { ..move_of(:buyer, :propose), edition: 2 }
  third = Move { ..second, edition: 3 }
  expect broken_by("cy", taking_backups(), db => force_move(edit db, "cy", third)) is none
  expect broken_by(
    "cy",
    each(promised_to_bo(), taking_backups()),
    db => force_move(edit db, "cy", second),
  ) == "a proposal notes the edition that's for sale"
  expect broken_by("bo", taking_backups(), db => force_move(edit db, "bo", third)) == ending_rule
  expect broken_by("ann", taking_backups(), db => edit_car(edit db, car => { car.backups = :off }))
    == "offers lapse if the car changes or leaves the board"
}

test "only backups that are still on outlast a call-off" {
  (backups, last_safe_day) = (each(Backups.unused, Backups.on, Backups.off), each(1, 2))
  var deal = taking_backups()
  edit_car(edit deal, car => {
    car.backups = backups
    car.advert.departure.last_safe_day = march(last_safe_day)
  })

  broken = broken_by("bo", deal, db => {
    force_move(edit db, "bo", move_of(:buyer, :call_off, 20))
    edit_car(edit db, car => { car = Listing { ..car, status: :for_sale, backups: :unused } })
  })

  if backups is :on and last_safe_day == 2 {
    expect broken is none
  } else {
    expect broken == "offers lapse if the car changes or leaves the board"
  }
}

test "staff take down a promised car only while backups are on, and it never returns" {
  only_seller = "only its seller can change a listing"
  expect broken_by("sam", taking_backups(), :staff, db => set_backups(edit db, :barred)) is none
  expect broken_by("sam", taking_backups(), :staff, db => set_backups(edit db, :off)) == only_seller
  expect broken_by("sam", promised_to_bo(), :staff, db => set_backups(edit db, :barred))
    == only_seller
  expect broken_by("bo", taking_backups(), db => set_backups(edit db, :barred)) == only_seller

  rule = "a promised car that's taken down never returns"
  var down = promised_to_cy(2)
  set_backups(edit down, :barred)
  expect broken_by("ann", down, db => set_backups(edit db, each(Backups.on, Backups.off))) == rule
  expect broken_by("ann", down, db => force_end(edit db, move_of(:seller, :call_off, 2))) == rule
  expect broken_by("cy", down, db => {
    force_move(edit db, "cy", move_of(:buyer, :call_off, 2))
    set_status(edit db, :taken_down)
  }) is none
}

test "a final deal takes no backups" {
  rule = "a final deal takes no backups"
  last = move_of(:buyer, :complete, 2)
  var deal = promised_to_cy(2)
  set_backups(edit deal, :on)
  force_move(edit deal, "cy", move_of(:seller, :confirm, 2))
  expect broken_by("cy", deal, db => force_move(edit db, "cy", last)) == rule
  expect broken_by("cy", deal, db => {
    force_move(edit db, "cy", last)
    set_backups(edit db, :off)
  }) is none

  force_move(edit deal, "cy", last)
  set_backups(edit deal, :off)
  expect broken_by("ann", deal, db => set_backups(edit db, :on)) == rule
}

// Has someone's account disabled for the first time, and perhaps enabled again.
fn with_disabled(user_id: Str, is_disabled: Bool) -> State {
  var db = haggling()
  db.standings.put(user_id, Standing { is_disabled, times_disabled: 1 })
  db
}

test "an account's standing agrees with its sign-in" {
  expect broken_by("sam", role: :staff, db => db.standings.put("bo", Standing {
    is_disabled: true,
    times_disabled: 1,
  })) == "an account's standing agrees with its sign-in"
}

test "a disabling is counted, and never forgotten" {
  (once, back) = (Standing { is_disabled: true, times_disabled: 1 }, Standing { times_disabled: 1 })
  expect counts_disabling(Standing {}, once) and counts_disabling(once, back)
  expect not counts_disabling(back, once) and not counts_disabling(each(once, back), Standing {})
}

test "a disabled account's offers have lapsed, even once it's enabled" {
  rule = "a disabled account's offers have lapsed"
  (user_id, counts) = each(("ann", (1, 0)), ("cy", (0, 1)))
  (disabled, enabled) = (with_disabled(user_id, true), with_disabled(user_id, false))
  (stale, acceptance) = (move_of(:seller, :propose), move_of(:seller, :accept))
  fresh = Move { ..stale, times_disabled: counts }
  expect broken_by("ann", each(disabled, enabled), db => force_deal(edit db, "cy", acceptance))
    == rule
  expect broken_by("ann", disabled, db => force_move(edit db, "cy", fresh)) == rule
  expect broken_by("ann", enabled, db => force_move(edit db, "cy", stale)) == rule
  expect broken_by("ann", enabled, db => force_move(edit db, "cy", fresh)) is none
}

test "nobody writes to a disabled account" {
  (user_id, side, other_id) = each(("ann", Side.seller, "bo"), ("bo", Side.buyer, "ann"))
  expect broken_by(user_id, with_disabled(other_id, true), db => force_message(edit db, side))
    == "nobody writes to a disabled account"
  expect broken_by(user_id, with_disabled(other_id, false), db => force_message(edit db, side))
    is none
}

fn force_message(edit db: State, by: Side) {
  db.messages.put(("car", "bo", 0), Private("bo", Message { by, text: "Hi", at: Moment.epoch() }))
  edit_sends(edit db, if by is :buyer { "bo" } else { "ann" }, it => it.messages.push(test_time()))
}

test "a message is in its sender's name, and is never changed" {
  expect broken_by("bo", db => force_message(edit db, :buyer)) is none
  expect broken_by(each("ann", "cy"), db => force_message(edit db, :buyer)) is not none

  var said = haggling()
  force_message(edit said, :buyer)
  expect broken_by("ann", said, db => force_message(edit db, :seller)) is not none
}

test "what's sent counts against its sender's limit" {
  rule = "what's sent counts against its sender's limit"
  is_offer = each(true, false)
  var nearly = haggling()
  edit_sends(edit nearly, "bo", it => {
    it = Sends { offers: List.filled(99, test_time()), messages: List.filled(299, test_time()) }
  })

  expect broken_by("bo", nearly, db => force_send(edit db, is_offer)) is none
  expect broken_by("bo", nearly, db => {
    force_send(edit db, is_offer)
    edit_sends(edit db, "bo", it => { it = nearly.sends_of("bo") })
  }) == rule

  var spent = haggling()
  edit_sends(edit spent, "bo", it => {
    it = Sends { offers: List.filled(100, test_time()), messages: List.filled(300, test_time()) }
  })

  expect broken_by("bo", spent, db => force_send(edit db, is_offer)) == rule
}

test "a change has at most one move and one message" {
  expect broken_by("ann", db => {
    force_move(edit db, "bo", move_of(:seller, :propose))
    force_move(edit db, "cy", move_of(:seller, :decline))
  }) == "a change has at most one move and one message"

  expect broken_by("bo", db => {
    force_message(edit db, :buyer)
    db.messages.put(("car", "bo", 1), db.messages.get(("car", "bo", 0)) else never)
  }) == "a change has at most one move and one message"
}

fn force_send(edit db: State, is_offer: Bool) {
  if is_offer {
    force_move(edit db, "bo", move_of(:buyer, :propose))
  } else {
    force_message(edit db, :buyer)
  }
}

test "an account's sends are only added to, and by itself" {
  rule = "an account's sends are only added to, and by itself"
  expect broken_by("bo", db => db.sends.remove("bo")) == rule
  expect broken_by("ann", db => edit_sends(edit db, "bo", it => it.offers.push(test_time())))
    == rule
}
