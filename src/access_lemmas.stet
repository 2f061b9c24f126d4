// Steps in privacy.stet's proofs. The prover doesn't know by itself that a walk finds the same rows
// in two tables that differ elsewhere, so each list that access.stet gives out has a lemma.
part of access

// ## Listings

pub proof fn same_board(a: State, b: State, user_id: Str, today: Date) {
  require look_alike(a, b, user_id)
  claim if listing_ids(a) returns x and listing_ids(b) returns y { identical(x, y) }
  claim every id: Text { identical(posting(a, id, today), posting(b, id, today)) }

  if listing_ids(a) returns x and listing_ids(b) returns y {
    prove every id in x { b.listings.row(id) is not none }
    prove every id in y { a.listings.row(id) is not none }
    prove every id in x { y.has(id) }
    prove every id in y { x.has(id) }
    same_members_sorted(x, y, (p, q) => p < q)
  }
}

pub proof fn same_own_listings(a: State, b: State, user: User) {
  require look_alike(a, b, user.id)
  claim if own_listings(a, user) returns x and own_listings(b, user) returns y { identical(x, y) }

  if own_listings(a, user) returns x and own_listings(b, user) returns y {
    // Each list has only the user's own cars, and those are the same in both States.
    prove every row in x {
      identical(a.listings.row(row.0), some(row.1)) and row.1.seller_id == user.id
    }

    prove every row in y {
      identical(b.listings.row(row.0), some(row.1)) and row.1.seller_id == user.id
    }

    prove every row in x { identical(b.listings.row(row.0), some(row.1)) }
    prove every row in y { identical(a.listings.row(row.0), some(row.1)) }
    prove every row in x {
      any other in y { identical(row, other) }
    } by {
      is_own(b, user, row.0)
    }

    prove every row in y {
      any other in x { identical(row, other) }
    } by {
      is_own(a, user, row.0)
    }

    same_members_sorted(x, y, (p, q) => p.0 < q.0)
  }
}

proof fn is_own(db: State, user: User, id: Text) {
  claim if own_listings(db, user) returns rows
      and db.listings.row(id) is some(found)
      and found.seller_id == user.id {
    any row in rows { identical(row, (id, found)) }
  }
}

pub proof fn same_listing_count(a: State, b: State, user_id: Str, seller_id: Text) {
  require look_alike(a, b, user_id)
  claim a.listings.rows_with(it => it.seller, seller_id).size()
    == b.listings.rows_with(it => it.seller, seller_id).size()

  spec (x, y) = (
    a.listings.rows_with(it => it.seller, seller_id),
    b.listings.rows_with(it => it.seller, seller_id),
  )
  prove every id: Text { x.has(id) == y.has(id) }
}

// ## Negotiations

pub proof fn same_seats_as_seller(a: State, b: State, user_id: Str, car_id: Str) {
  require look_alike(a, b, user_id)
  claim if seats_as_seller(a, user_id, car_id) returns x
      and seats_as_seller(b, user_id, car_id) returns y {
    identical(x, y)
  }

  if a.listings.row(car_id)?.seller_id == user_id
      and keys_of_car(a, car_id) returns x
      and keys_of_car(b, car_id) returns y {
    prove every key in x { key.0 == car_id and b.negotiations.row(key) is not none }
    prove every key in y { key.0 == car_id and a.negotiations.row(key) is not none }
    prove every key in x { y.has(key) }
    prove every key in y { x.has(key) }
    same_members_sorted(x, y, (p, q) => p < q)
    filter_map_alike(
      x,
      key => find_seat(a, user_id, key.0, key.1),
      key => find_seat(b, user_id, key.0, key.1),
      (p, q) => identical(p, q),
    )
  }
}

// A buyer's seat holds the listing, which names whoever the car is promised to.
pub spec fn Seat.is_like(self, other: Seat) -> Bool {
  @car_id == other.car_id
    and @buyer_id == other.buyer_id
    and @side == other.side
    and @parties == other.parties
    and identical(@negotiation, other.negotiation)
    and privacy.listings_look_alike(@listing, other.listing, @buyer_id)
}

pub proof fn same_seats_as_buyer(a: State, b: State, user: User) {
  require look_alike(a, b, user.id)
  claim if seats_as_buyer(a, user) returns x and seats_as_buyer(b, user) returns y {
    x.size == y.size and every i in 0..x.size { x[i].is_like(y[i]) }
  }

  if keys_of_buyer(a, user.id) returns x and keys_of_buyer(b, user.id) returns y {
    prove every key in x { key.1 == user.id and b.negotiations.row(key) is not none }
    prove every key in y { key.1 == user.id and a.negotiations.row(key) is not none }
    prove every key in x { y.has(key) }
    prove every key in y { x.has(key) }
    same_members_sorted(x, y, (p, q) => p < q)
    filter_map_alike(
      x,
      key => own_seat(a, user, key.0),
      key => own_seat(b, user, key.0),
      (p, q) => p.is_like(q),
    )
  }
}

pub proof fn same_seat_to_write(
  a: State,
  b: State,
  tx: Tx,
  user_id: Str,
  car_id: Str,
  buyer_id: Str,
) {
  require look_alike(a, b, user_id)
  require tx.user_id == user_id or not is_stranger(a, user_id, car_id, buyer_id)

  spec (x, y) =
    (find_seat(a, tx.user_id, car_id, buyer_id), find_seat(b, tx.user_id, car_id, buyer_id))
  claim identical(x, y) or (x is some(p) and y is some(q) and p.is_like(q) and buyer_id == user_id)
}

proof fn filter_map_alike(
  keys: [(Text, Text)],
  f: fn((Text, Text)) -> Seat?,
  g: fn((Text, Text)) -> Seat?,
  are_alike: fn(Seat, Seat) -> Bool,
) {
  require every key in keys {
    if f(key) is some(x) and g(key) is some(y) {
      are_alike(x, y)
    } else {
      f(key) is none and g(key) is none
    }
  }

  spec (xs, ys) = (keys.filter_map(f), keys.filter_map(g))
  claim xs.size == ys.size and every i in 0..xs.size { are_alike(xs[i], ys[i]) }

  if keys.size > 0 { filter_map_alike(keys[..keys.size - 1], f, g, are_alike) }
}

pub proof fn same_messages(a: State, b: State, user_id: Str, car_id: Str, buyer_id: Str) {
  require look_alike(a, b, user_id)
  claim if not is_stranger(a, user_id, car_id, buyer_id)
      and message_rows(a, car_id, buyer_id) returns x
      and message_rows(b, car_id, buyer_id) returns y {
    identical(x, y)
  }

  if not is_stranger(a, user_id, car_id, buyer_id)
      and message_rows(a, car_id, buyer_id) returns x
      and message_rows(b, car_id, buyer_id) returns y {
    prove every row in x {
      row.0.0 == car_id and row.0.1 == buyer_id and identical(b.messages.row(row.0), some(row.1))
    }

    prove every row in y {
      row.0.0 == car_id and row.0.1 == buyer_id and identical(a.messages.row(row.0), some(row.1))
    }

    prove every row in x {
      any other in y { identical(row, other) }
    }

    prove every row in y {
      any other in x { identical(row, other) }
    }

    same_members_sorted(x, y, (p, q) => p.0 < q.0)
  }
}
