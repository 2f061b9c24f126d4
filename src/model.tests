// Plays random histories of one car on the real server, and on a plain model of NOTES.md. The model
// has no editions: it strikes an offer out as soon as the car changes or is off the board.
import calls { Edit }
import random { Rng }
import server/scenarios { TestClient, kill, start, wait }
import ../share/calendar { march }
import ../share/cars { Advert }
import ../share/moves { MoveKind, Side }
import ../share/pricing { Price, terms }
import ./lapses
import ./listings { prado }
import ./main { play }
import ./negotiations { Party, anns_prado, bidder }
import ./photos { adding_photo, first_photo }
import ./ranking

// Every day is a day in March. The flight is on the 28th.
data Bid { price: Price, day: Int }

data Details {
  last_safe_day: Int = 25,
  daily_rental: u8 = 150,
  is_worn: Bool = false,
  is_flooded: Bool = false,
}

type Step =
  | propose(buyer: Int, side: Side, bid: Bid)
  | decide(buyer: Int, side: Side, kind: MoveKind)
  | revise(details: Details)
  | set_paused(is_paused: Bool)
  | add_photo
  | remove_photo
  | next_day
  | restart

// ## The model

data Talk {
  offer: Bid,
  latest: Bid,
  kind: MoveKind = :propose,
  by: Side,
  is_struck_out: Bool = false,
  is_offer_over: Bool = false,
}

type Model {
  talks: List<Talk>,
  details: Details = Details {},
  is_paused: Bool = false,
  photo_count: Int = 2,
  today: Int = 1,
}

fn Model.has_deal(self) -> Bool {
  @talks.any(talk => talk.kind is :accept | :confirm | :complete)
}

fn Model.is_on_board(self) -> Bool {
  not @is_paused and not @has_deal() and @today <= @details.last_safe_day
}

fn Model.is_in_time(self, bid: Bid) -> Bool { @today <= bid.day <= @details.last_safe_day }

fn Model.may_yet_stand(self, talk: Talk) -> Bool {
  talk.kind is :propose and not talk.is_struck_out and @today <= talk.latest.day
}

fn Model.stands(self, talk: Talk) -> Bool { @may_yet_stand(talk) and @is_in_time(talk.latest) }

fn Model.open_count(self) -> Int { @talks.count(talk => @may_yet_stand(talk)) }

fn Model.is_ranked(self, talk: Talk) -> Bool {
  @stands(talk) and not talk.is_offer_over and @is_in_time(talk.offer)
}

fn Model.allows(self, step: Step) -> Bool {
  match step {
    :propose(_, :buyer, bid) => @is_on_board() and @is_in_time(bid)
    :propose(buyer, :seller, bid) => {
      talk = @talks[buyer]
      has_walked_away = talk.kind is not :propose and talk.by is :buyer
      is_no_earlier = bid.day >= min(talk.offer.day, @details.last_safe_day)
      @is_on_board() and @is_in_time(bid) and is_no_earlier and not has_walked_away
    }
    :decide(buyer, side, kind) => {
      talk = @talks[buyer]
      match kind {
        :accept | :decline => @stands(talk) and talk.by != side
        :withdraw => @may_yet_stand(talk) and talk.by == side
        :call_off => talk.kind is :accept | :confirm
        :confirm => talk.kind is :accept and talk.latest.day <= @today
        :complete => talk.kind is :confirm and talk.by != side
        :propose => false
      }
    }
    :revise(details) => not @has_deal() and @today <= details.last_safe_day
    :set_paused(_) | :remove_photo => not @has_deal()
    :add_photo => not @has_deal() and @photo_count < 6
    :next_day | :restart => true
  }
}

fn Model.apply(edit self, step: Step) {
  was = copy @details
  match step {
    :propose(buyer, :buyer, bid) => @talks[buyer] = Talk { offer: bid, latest: bid, by: :buyer }
    :propose(buyer, :seller, bid) => @talks[buyer] = Talk {
      offer: @talks[buyer].offer,
      latest: bid,
      by: :seller,
      is_offer_over: @talks[buyer].is_offer_over,
    }
    :decide(buyer, side, kind) => @talks[buyer] = Talk {
      ..@talks[buyer],
      kind,
      by: side,
      is_offer_over: true,
    }
    :revise(details) => @details = details
    :set_paused(is_paused) => @is_paused = is_paused
    :add_photo => @photo_count += 1
    :remove_photo => @photo_count -= 1
    :next_day => @today += 1
    :restart => {}
  }

  is_other_car = @details.is_worn != was.is_worn or @details.is_flooded != was.is_flooded
  if not @is_on_board() or is_other_car or step is :remove_photo {
    for edit talk in @talks {
      talk = Talk { ..talk, is_struck_out: true, is_offer_over: true }
    }
  }
}

fn Model.ranking(self) -> List<Bid> {
  @talks
    .filter(talk => @is_ranked(talk))
    .map(talk => talk.offer)
    .sorted_by(bid => (Int(@details.daily_rental) * (28 - bid.day) - bid.price, bid.day))
}

// ## The steps

// The prices are a day's rental apart, so that offers tie, and the days are at the rules' edges.
fn draw_step(edit rng: Rng, model: Model) -> Step {
  (buyer, side) = (rng.below(3), Side.all[rng.below(2)])
  (today, last) = (model.today, model.details.last_safe_day)
  if model.has_deal() and rng.chance(0.6) {
    dealer = model.talks.find_where(talk => talk.kind is :accept | :confirm) else 0
    return :decide(dealer, side, [MoveKind.call_off, :call_off, :confirm, :complete][rng.below(4)])
  }

  match rng.below(21) {
    0..=6 => {
      day = [max(1, today - 1), today, today + 1, max(1, last - 1), last, last, last + 1][rng.below(
        7
      )]
      :propose(buyer, side, Bid { price: 90_000 + 150 * rng.below(2), day })
    }
    7..=10 => :decide(buyer, side, MoveKind.all[rng.below(MoveKind.all.size)])
    11..=14 => :revise(Details {
      last_safe_day: if today > last {
        25
      } else {
        [max(1, today - 1), today, today, 25][rng.below(4)]
      },
      daily_rental: if rng.chance(0.2) { 0 } else { 150 },
      is_worn: model.details.is_worn != rng.chance(0.1),
      is_flooded: model.details.is_flooded != rng.chance(0.1),
    })
    15 => :set_paused(not model.is_paused and rng.chance(0.5))
    16..=18 if today < 24 => :next_day
    19 => if model.photo_count > 0 and rng.chance(0.5) { :remove_photo } else { :add_photo }
    else => if model.is_paused { :set_paused(false) } else { :restart }
  }
}

fn advert_with(details: Details) -> Advert {
  var advert = prado()
  advert.departure.last_safe_day = march(details.last_safe_day)
  advert.departure.daily_rental = Int(details.daily_rental)
  if details.is_worn { advert.car.kilometers = 286_000 }
  if details.is_flooded { advert.description = "Flood damaged" }
  advert
}

fn send_step(seller: TestClient, buyers: [Party], model: Model, step: Step) {
  (car, warned_of) = (buyers[0].car_id, model.open_count())
  match step {
    :propose(buyer, side, bid) => party(seller, buyers[buyer], side).propose(bid.price, bid.day)
    :decide(buyer, side, kind) => party(seller, buyers[buyer], side).decide(kind)
    :revise(next) => {
      change = Edit.of(advert_with(model.details), advert_with(next))
      _ = seller.send(Server.listings.update(car, change, warned_of))
    }
    :set_paused(is_paused) => seller.send(Server.listings.set_paused(car, is_paused))
    :add_photo => seller.send(adding_photo(car))
    :remove_photo => seller.send(Server.photos.remove(car, first_photo(seller, car), warned_of))
    :next_day => wait(24h)
    :restart => {
      kill()
      start([])
    }
  }
}

fn party(seller: TestClient, buyer: Party, side: Side) -> Party {
  if side is :seller { buyer.seen_by(seller) } else { buyer }
}

test "the server allows and ranks just what a plain model does" (seed: u32) with scenarios {
  set_time_limit(2m)
  play(() => {
    ((ann, car), first) = (anns_prado(), Bid { price: 90_000, day: 25 })
    for _ in 0..2 { ann.send(adding_photo(car)) }
    buyers = ["bo", "cy", "di"].map(name => bidder(name, car, first.price, first.day))
    var model = Model { talks: List.filled(3, Talk { offer: first, latest: first, by: :buyer }) }
    var rng = random.new(seed)
    for _ in 0..80 {
      step = draw_step(edit rng, model)
      if model.allows(step) {
        send_step(ann, buyers, model, step)
        model.apply(step)
      } else {
        expect send_step(ann, buyers, model, step) fails e and e.kind is :invalid | :forbidden
      }

      expect ann.send(Server.lapses.count(car)) == model.open_count()
      ranked = ann.send(Server.ranking.for_car(car)).ranked
      expect ranked.map(it => it.offer) == model.ranking().map(bid => terms(bid.price, bid.day))
      for i, buyer in buyers {
        expect ranked.any(it => it.position.buyer_id == buyer.buyer_id)
          == model.is_ranked(model.talks[i])
      }
    }
  })
}
