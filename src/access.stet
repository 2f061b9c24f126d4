// Who may see and do what. Queries and mutations get their rows from these functions, and don't
// test the user themselves.
import calls
import time { Date }
import ./state { Listing, State }

// Every member may see these. They're by id, oldest first.
pub fn listings_on_board(db: State, today: Date) -> List<(Text, Listing)> {
  db.listings.all().to_list().filter(((_, listing)) => listing.is_on_board(today))
}

const not_on_board = "That car isn't on the board."

pub fn listing(db: State, user_id: Str, id: Str, today: Date) -> Listing {
  found = db.listings.get(id) else fail calls.not_found(not_on_board)
  if found.is_on_board(today) or is_seller(user_id, found) { return found }
  fail calls.not_found(not_on_board)
}

pub fn is_seller(user_id: Str, found: Listing) -> Bool { found.seller_id == user_id }

pub fn own_listing(db: State, user_id: Str, id: Str) -> Listing {
  if db.listings.get(id) is some(found) and is_seller(user_id, found) { return found }
  fail calls.not_found("That isn't one of your cars.")
}
