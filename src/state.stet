// What the server saves, and the rules that it follows. Rows are held in memory, and each change is
// synced to a log on disk before the reply is sent.
import time { Date }
import server/members
import server/private_rows { Private }
import server/saved_state
import server/store
import ../share/cars { Advert }
import ../share/moves { Move }
import ../share/pricing { Terms }
import ./roles { Role }

// A form shows the message that follows each `where`.
pub type UserName = Text
  where not it.is_blank() and it.char_count() <= 100, "Enter a name of up to 100 characters."

pub type Status = for_sale | promised(buyer_id: Text)

// An offer only stands for the `edition` that it was made on. A new one begins whenever the car is
// changed or leaves the board.
pub data Listing { seller_id: Text, advert: Advert, status: Status = :for_sale, edition: Int = 1 }

pub fn Listing.is_on_board(self, today: Date) -> Bool {
  @status is :for_sale and today <= @advert.departure.last_safe_day
}

pub fn Listing.with_status(self, status: Status) -> Listing {
  Listing { ..self, status, edition: @edition + 1 }
}

pub data ListingIndexes { seller: store.Index<Text> }

pub ListingIndexes is store.Indexes<Text, Listing> {
  fn add_keys(edit self, _id: Text, listing: Listing) { @seller.add(listing.seller_id) }
}

pub data Negotiation { earlier: List<Move>, latest: Move }

pub fn Negotiation.moves(self) -> List<Move> { @earlier + [@latest] }

pub fn Negotiation.buyers_offer(self) -> Terms {
  @moves().last_where(move => move.kind is :propose and move.by is :buyer)?.terms
    else panic("a negotiation begins with an offer")
}

pub data NegotiationIndexes { buyer: store.Index<Text> }

pub NegotiationIndexes is store.Indexes<(Text, Text), Private<Negotiation>> {
  fn add_keys(edit self, key: (Text, Text), _row: Private<Negotiation>) { @buyer.add(key.1) }
}

pub type State {
  // By user id. Show these to others, and not email addresses.
  pub names: store.Table<Text, UserName> = store.Table(),
  pub listings: store.Table<Text, Listing, store.InMemory, ListingIndexes> = store.Table(),

  // By the ids of the car and the buyer. Only access.stet and the rules can look inside one.
  pub negotiations: store.Table<(
    Text,
    Text,
  ), Private<Negotiation>, store.InMemory, NegotiationIndexes> = store.Table(),
}

pub State is store.Tables

pub fn State.put_negotiation(edit self, car_id: Str, buyer_id: Str, negotiation: Negotiation) {
  @negotiations.put((car_id, buyer_id), Private(buyer_id, negotiation))
}

pub const database = saved_state.Database<State>.new()

// Users sign in with an email address that they've shown is theirs. Their session is in a cookie.
pub const store_options: saved_state.Options = saved_state.Options {
  members: members.Options {
    token_transport: :cookie,
    names: :confirmed_emails,
    // So that an admin who leaves can be removed by another. Any admin can then demote or disable
    // the rest, so say that in your README.
    top_role: Role.admin.rank(),
  },
}

pub State is saved_state.Stored {
  keeps_members = true
  keeps_jobs = true
  staff_role = Role.staff.rank()  // The lowest rank for an export that takes `Staff`.

  // This runs after every change, whichever mutation, job or sign-up made it. If a rule is broken,
  // nothing is saved. `stet prove` shows that no change breaks a rule that's `proved`.
  fn rules(before: State, after: State, edit tx: saved_state.Tx) {
    State { names, listings, negotiations: _ } = after

    only_own_name = names.all_changes(before.names, (member_id, _, _) => member_id == tx.user_id)
    tx.guard_rule(
      "only staff can set someone else's name",
      only_own_name or tx.role >= Role.staff.rank(),
    )

    only_own_listings = listings.all_changes(before.listings, (_, was, now) => {
      may_change_listing(tx.user_id, was, now)
    })

    kept_own_listings = tx.keeps_rule("only its seller can change a listing", only_own_listings)
    proved require kept_own_listings
  }
}

// All that a buyer can do to a listing is begin or end their own deal.
fn may_change_listing(user_id: Str, before: Listing?, after: Listing?) -> Bool {
  now = after else return false
  was = before else return now.seller_id == user_id
  if now.seller_id != was.seller_id { return false }
  is_own_deal = was.status == :promised(user_id) or now.status == :promised(user_id)
  was.seller_id == user_id or (is_own_deal and now.advert == was.advert)
}
