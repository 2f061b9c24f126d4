// Plays random histories of one car on the real server, and on a plain model of NOTES.md. The model
// has no editions: it strikes an offer out as soon as the car changes or is off the board, or its
// buyer is disabled.
import calls { Edit }
import random { Rng }
import server/scenarios { TestClient, kill, start, wait }
import ../share/calendar { march }
import ../share/cars { Advert }
import ../share/moves { MoveKind, Side }
import ../share/pricing { Departure, Price, terms }
import ./account { signed_in }
import ./activity
import ./backup_mail { back_on_sale, invitation, lapse, mail_from }
import ./backups
import ./board { Search }
import ./lapses
import ./listings { prado }
import ./main { play }
import ./negotiations { Party, anns_prado, bidder }
import ./people { set_disabled_by_name }
import ./photos { adding_photo, first_photo }
import ./ranking

const names: List<Text> = ["bo", "cy", "di", "ann"]
const seller = 3

// Every day is a day in March.
data Bid { price: Price, day: Int }

data Details {
  flight: Int = 28,
  last_safe_day: Int = 25,
  daily_rental: u8 = 150,
  is_worn: Bool = false,
  is_flooded: Bool = false,
}

type Step =
  | propose(buyer: Int, side: Side, bid: Bid)
  | decide(buyer: Int, side: Side, kind: MoveKind)
  | write(buyer: Int, side: Side)
  | set_disabled(person: Int, is_disabled: Bool)
  | revise(details: Details)
  | set_paused(is_paused: Bool)
  | set_backups(is_on: Bool)
  | take_down
  | add_photo
  | remove_photo
  | next_day
  | restart

// ## The model

data Talk {
  offer: Bid,
  latest: Bid,
  kind: MoveKind = :propose,
  by: Side,
  is_struck_out: Bool = false,
  is_offer_over: Bool = false,
}

type Model {
  talks: List<Talk>,
  details: Details = Details {},
  is_paused: Bool = false,
  are_backups_on: Bool = false,
  has_invited: Bool = false,  // in this deal
  is_taken_down: Bool = false,
  photo_count: Int = 2,
  is_disabled: [Bool; 4] = [false; 4],
  today: Int = 1,
  has_car_changed: [Bool; 3] = [false; 3],  // since each buyer's last offer

  // Who has last acted in each talk, if that was today. A day's steps all come within an hour.
  just_acted: [Side?; 3] = [some(Side.buyer); 3],
}

// Whoever takes the step, unless that's staff or nobody.
fn Step.person(self) -> Int? {
  match self {
    :propose(buyer, :buyer, _) | :decide(buyer, :buyer, _) | :write(buyer, :buyer) => buyer
    :set_disabled(_, _) | :take_down | :next_day | :restart => none
    else => seller
  }
}

fn Model.is_signed_out(self, step: Step) -> Bool { step.person() is some(it) and @is_disabled[it] }

fn Model.can_talk(self, buyer: Int) -> Bool { not @is_disabled[buyer] and not @is_disabled[seller] }

fn Details.is_same_car(self, other: Details) -> Bool {
  @is_worn == other.is_worn and @is_flooded == other.is_flooded
}

fn Talk.is_deal(self) -> Bool { @kind is :accept | :confirm | :complete }

fn Model.has_deal(self) -> Bool { @talks.any(talk => talk.is_deal()) }

fn Model.is_on_board(self) -> Bool {
  wants_offers = if @has_deal() { @are_backups_on } else { not @is_paused }
  wants_offers
    and not @is_taken_down
    and not @is_disabled[seller]
    and @today <= @details.last_safe_day
}

fn Model.is_frozen(self) -> Bool { @has_deal() or @is_taken_down }

fn Model.is_in_time(self, bid: Bid) -> Bool { @today <= bid.day <= @details.last_safe_day }

fn Model.may_yet_stand(self, talk: Talk) -> Bool {
  talk.kind is :propose and not talk.is_struck_out and @today <= talk.latest.day
}

fn Model.stands(self, talk: Talk) -> Bool { @may_yet_stand(talk) and @is_in_time(talk.latest) }

fn Model.open_count(self) -> Int { @talks.count(talk => @may_yet_stand(talk)) }

fn Model.is_ranked(self, talk: Talk) -> Bool {
  @stands(talk) and not talk.is_offer_over and @is_in_time(talk.offer)
}

fn Model.allows(self, step: Step) -> Bool {
  match step {
    :propose(buyer, _, _) if @talks[buyer].is_deal() => false
    :propose(_, :buyer, bid) => @is_on_board() and @is_in_time(bid)
    :propose(buyer, :seller, bid) => {
      talk = @talks[buyer]
      has_walked_away = talk.kind is not :propose and talk.by is :buyer
      is_no_earlier = bid.day >= min(talk.offer.day, @details.last_safe_day)
      @is_on_board()
        and @is_in_time(bid)
        and is_no_earlier
        and not has_walked_away
        and @can_talk(buyer)
    }
    :decide(buyer, side, kind) => {
      talk = @talks[buyer]
      match kind {
        :accept => @stands(talk) and talk.by != side and not @has_deal()
        :decline => @stands(talk) and talk.by != side
        :withdraw => @may_yet_stand(talk) and talk.by == side
        :call_off => talk.kind is :accept | :confirm
        :confirm => talk.kind is :accept and talk.latest.day <= @today
        :complete => talk.kind is :confirm and talk.by != side
        :propose => false
      }
    }
    :revise(details) if @has_deal() => @talks.any(
      talk => talk.kind is :accept | :confirm and talk.latest.day <= details.last_safe_day
    )
      and details.is_same_car(@details)
      and @today <= details.last_safe_day
    :revise(details) => not @is_taken_down and @today <= details.last_safe_day
    :set_paused(_) | :remove_photo => not @is_frozen()
    :set_backups(true) => @talks.any(talk => talk.kind is :accept | :confirm)
      and not @is_taken_down
      and @today <= @details.last_safe_day
    :set_backups(false) => @has_deal()
    :take_down => if @has_deal() { @is_on_board() } else { not @is_taken_down }
    :add_photo => not @is_frozen() and @photo_count < 6
    :write(buyer, _) => @can_talk(buyer)
    :set_disabled(_, _) | :next_day | :restart => true
  }
}

fn Model.apply(edit self, step: Step) {
  was = copy @details
  match step {
    :propose(buyer, :buyer, bid) => @talks[buyer] = Talk { offer: bid, latest: bid, by: :buyer }
    :propose(buyer, :seller, bid) => @talks[buyer] = Talk {
      offer: @talks[buyer].offer,
      latest: bid,
      by: :seller,
      is_offer_over: @talks[buyer].is_offer_over,
    }
    :decide(buyer, side, kind) => @talks[buyer] = Talk {
      ..@talks[buyer],
      kind,
      by: side,
      is_offer_over: true,
    }
    :revise(details) => @details = details
    :set_paused(is_paused) => @is_paused = is_paused
    :set_backups(is_on) => @are_backups_on = is_on
    :take_down => @is_taken_down = true
    :add_photo => @photo_count += 1
    :remove_photo => @photo_count -= 1
    :next_day => @today += 1
    :set_disabled(person, is_disabled) => @is_disabled[person] = is_disabled
    :write(_, _) | :restart => {}
  }

  if step is :next_day { @just_acted = [none; 3] }
  if step is :propose(buyer, side, _) | :decide(buyer, side, _) | :write(buyer, side) {
    @just_acted[buyer] = side
  }

  if step is :take_down | :decide(_, _, :call_off | :complete) { @are_backups_on = false }
  @has_invited = @has_deal() and (@has_invited or @are_backups_on)

  is_another_car = not @details.is_same_car(was) or step is :remove_photo
  if is_another_car { @has_car_changed = [true; 3] }
  if step is :propose(buyer, :buyer, _) { @has_car_changed[buyer] = false }

  do_all_lapse = not @is_on_board() or is_another_car
  for buyer in 0..3 {
    if do_all_lapse or @is_disabled[buyer] {
      @talks[buyer] = Talk { ..@talks[buyer], is_struck_out: true, is_offer_over: true }
    }
  }
}

// The mail that an allowed step is about to cause. Of a decision's or a message's, this has only
// what's about backups.
fn Model.mail(self, step: Step) -> List<Text> {
  subject = match step {
    :propose(buyer, side, _) if @stands(@talks[buyer]) and @just_acted[buyer] == side => return []
    :propose(_, :buyer, _) => return ["ann: You have an offer for your car."]
    :propose(buyer, :seller, _) => return ["{names[buyer]}: You have a counteroffer."]
    :set_backups(true) if not @has_invited => invitation
    :decide(_, _, :call_off) => back_on_sale
    :set_backups(false) | :take_down | :decide(_, _, :complete) => lapse
    else => return []
  }

  var mail = List<Text>()
  for buyer, talk in @talks {
    is_told = if subject == invitation { talk.kind is :propose } else { @stands(talk) }
    if is_told and not @is_disabled[buyer] { mail.push("{names[buyer]}: {subject}") }
  }

  mail
}

fn Model.waits_for_seller(self, talk: Talk) -> Bool {
  match talk.kind {
    :accept => talk.latest.day < @today
    :confirm => talk.by is :buyer
    else => @stands(talk) and talk.by is :buyer and not @has_deal()
  }
}

fn Model.value_of(self, bid: Bid) -> Int {
  bid.price - Int(@details.daily_rental) * max(0, @details.flight - bid.day)
}

fn Model.ranking(self) -> List<Bid> {
  @talks
    .filter(talk => @is_ranked(talk))
    .map(talk => talk.offer)
    .sorted_by(bid => (-@value_of(bid), bid.day))
}

// ## The steps

// The prices are a day's rental apart, so that offers tie, and the days are at the rules' edges.
fn draw_step(edit rng: Rng, model: Model) -> Step {
  (buyer, side) = (rng.below(3), Side.all[rng.below(2)])
  (today, last) = (model.today, model.details.last_safe_day)
  if model.has_deal() and rng.chance(if model.are_backups_on { 0.06 } else { 0.4 }) {
    return :set_backups(not model.are_backups_on)
  }

  if model.are_backups_on and rng.chance(0.2) {
    return :propose(buyer, side, Bid { price: 90_000, day: last })
  }

  if model.are_backups_on and rng.chance(0.25) {
    return if today < 24 and rng.chance(0.3) {
      :next_day
    } else {
      :revise(draw_details(edit rng, model))
    }
  }

  // Few deals would otherwise become final while a backup stands.
  if model.talks.find_where(talk => talk.is_deal() and talk.latest.day <= today) is some(dealer)
      and model.open_count() > 0
      and rng.chance(0.5) {
    return :decide(
      dealer,
      side,
      if model.talks[dealer].kind is :accept { :confirm } else { :complete },
    )
  }

  // A takedown ends a history's trading, so it's rare.
  if rng.chance(if model.has_deal() { 0.015 } else { 0.001 }) { return :take_down }
  if rng.chance(0.02) { return :set_backups(rng.chance(0.5)) }
  if rng.chance(0.12) {
    return :decide(buyer, if model.talks[buyer].by is :buyer { :seller } else { :buyer }, :accept)
  }

  if model.has_deal() and rng.chance(if model.are_backups_on { 0.3 } else { 0.6 }) {
    dealer = model.talks.find_where(talk => talk.kind is :accept | :confirm) else 0
    return :decide(dealer, side, [MoveKind.call_off, :call_off, :confirm, :complete][rng.below(4)])
  }

  if model.is_disabled.find(true) is some(person) and rng.chance(0.25) {
    return :set_disabled(person, false)
  }

  match rng.below(23) {
    0..=6 => {
      day = [max(1, today - 1), today, today + 1, max(1, last - 1), last, last, last + 1][rng.below(
        7
      )]
      :propose(buyer, side, Bid { price: 90_000 + 150 * rng.below(2), day })
    }
    7..=10 => :decide(buyer, side, MoveKind.all[rng.below(MoveKind.all.size)])
    11..=14 => :revise(draw_details(edit rng, model))
    15 => :set_paused(not model.is_paused and rng.chance(0.5))
    16..=18 if today < 24 => :next_day
    19 => if model.photo_count > 0 and rng.chance(0.5) { :remove_photo } else { :add_photo }
    20 => :set_disabled(rng.below(4), rng.chance(0.8))
    21 => :write(buyer, side)
    else => if model.is_paused { :set_paused(false) } else { :restart }
  }
}

fn draw_details(edit rng: Rng, model: Model) -> Details {
  today = model.today
  last_safe_day = if today > model.details.last_safe_day {
    25
  } else if model.talks.first_where(talk => talk.is_deal()) is some(deal) and rng.chance(0.6) {
    max(1, deal.latest.day - rng.below(2))
  } else {
    [max(1, today - 1), today, today, 25][rng.below(4)]
  }

  Details {
    flight: [last_safe_day, 28, 31][rng.below(3)],
    last_safe_day,
    daily_rental: if rng.chance(0.2) { 0 } else { 150 },
    is_worn: model.details.is_worn != rng.chance(0.1),
    is_flooded: model.details.is_flooded != rng.chance(0.1),
  }
}

fn advert_with(details: Details) -> Advert {
  var advert = prado()
  advert.departure = Departure {
    flight: march(details.flight),
    last_safe_day: march(details.last_safe_day),
    daily_rental: Int(details.daily_rental),
  }

  if details.is_worn { advert.car.kilometers = 286_000 }
  if details.is_flooded { advert.description = "Flood damaged" }
  advert
}

// `clients` are in the order of `names`.
type Market { car: Text, admin: TestClient, clients: List<TestClient>, buyers: List<Party> }

fn Market.party(self, buyer: Int, side: Side) -> Party {
  @buyers[buyer].seen_by(@clients[if side is :seller { seller } else { buyer }])
}

fn Market.send(edit self, model: Model, step: Step) {
  (ann, warned_of) = (copy @clients[seller], model.open_count())
  match step {
    :propose(buyer, side, bid) => @party(buyer, side).propose(bid.price, bid.day)
    :decide(buyer, side, kind) => @party(buyer, side).decide(kind)
    :write(buyer, side) => @party(buyer, side).write("Hello")
    :set_disabled(person, is_disabled) => {
      set_disabled_by_name(@admin, names[person], is_disabled)
      if not is_disabled { @clients[person] = signed_in(names[person]) }
    }
    :revise(next) => {
      change = Edit.of(advert_with(model.details), advert_with(next))
      _ = ann.send(Server.listings.update(@car, change, warned_of))
    }
    :set_paused(is_paused) => ann.send(Server.listings.set_paused(@car, is_paused))
    :set_backups(true) => ann.send(Server.backups.turn_on(@car))
    :set_backups(false) => ann.send(Server.backups.turn_off(@car, warned_of))
    :take_down => @admin.send(Server.listings.take_down(@car))
    :add_photo => ann.send(adding_photo(@car))
    :remove_photo => ann.send(Server.photos.remove(@car, first_photo(ann, @car), warned_of))
    :next_day => wait(24h)
    :restart => {
      kill()
      start([])
    }
  }
}

// Returns the mail that the step has caused, as far as the model knows of it.
fn Market.send_for_mail(edit self, model: Model, step: Step) -> List<Text> {
  mail_from(copy @car, ["bo", "cy", "di", "ann"], () => @send(model, step))
    .filter(mail => mail.contains("backup") or step is not (:decide(_, _, _) | :write(_, _)))
}

fn Market.check_against(self, model: Model) {
  shown = @admin.send(Server.board.find(Search {})).cards.first()
  expect shown?.is_promised == if model.is_on_board() { some(model.has_deal()) } else { none }
  for i, buyer in @buyers {
    if model.is_disabled[i] { continue }
    expect buyer.seen_by(@clients[i]).thread().summary.has_listing_changed
      == model.has_car_changed[i]
  }

  if model.is_disabled[seller] { return }
  expect @clients[seller].send(Server.lapses.count(@car)) == model.open_count()
  expect @clients[seller].send(Server.activity.waiting()).selling
    == model.talks.count(talk => model.waits_for_seller(talk))
  if model.talks.first_where(talk => talk.is_deal()) is some(deal) {
    expect @clients[seller].send(Server.activity.selling())[0].kept == model.value_of(deal.latest)
  }

  ranked = @clients[seller].send(Server.ranking.for_car(@car)).ranked
  expect ranked.map(it => it.offer) == model.ranking().map(bid => terms(bid.price, bid.day))
  for i, buyer in @buyers {
    expect ranked.any(it => it.position.buyer_id == buyer.buyer_id)
      == model.is_ranked(model.talks[i])
  }
}

test "the server allows and ranks just what a plain model does" (seed: u32) with scenarios {
  set_time_limit(2m)
  play(() => {
    ((ann, car), first) = (anns_prado(), Bid { price: 90_000, day: 25 })
    for _ in 0..2 { ann.send(adding_photo(car)) }
    buyers = names[..seller].map(name => bidder(name, car, first.price, first.day))
    clients = buyers.map(buyer => buyer.client) + [ann]
    var market = Market { car, admin: signed_in("admin"), clients, buyers }
    var model = Model { talks: List.filled(3, Talk { offer: first, latest: first, by: :buyer }) }
    var rng = random.new(seed)
    for _ in 0..100 {
      step = draw_step(edit rng, model)
      if model.is_signed_out(step) {
        expect market.send(model, step) fails e and e.kind is :signed_out
      } else if model.allows(step) {
        if model.has_deal() or step is :propose(_, _, _) {
          expect market.send_for_mail(model, step) == model.mail(step)
        } else {
          market.send(model, step)
        }

        model.apply(step)
      } else {
        expect market.send(model, step) fails e and e.kind is :invalid | :forbidden
      }

      market.check_against(model)
    }
  })
}
