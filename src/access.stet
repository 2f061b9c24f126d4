// Who may see and do what. Queries and mutations get their rows from these functions, and don't
// test the user themselves.
import time { Date }
import ./state { Listing, State }

// Every member may see these. They're by id, oldest first.
pub fn listings_on_board(db: State, today: Date) -> List<(Text, Listing)> {
  db.listings.all().to_list().filter(((_, listing)) => listing.is_on_board(today))
}
