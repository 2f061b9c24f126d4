// What the server saves, and the rules that it follows. Rows are held in memory, and each change is
// synced to a log on disk before the reply is sent.
part rules

import time { Date }
import server/attachments
import server/backend_uploads { SavedFile }
import server/members
import server/private_rows { Private }
import server/saved_state
import server/store
import ../share/calendar { dubai_date }
import ../share/cars { Advert, Showing }
import ../share/moves { Message, Move, Side }
import ../share/pricing { Terms }
import ./roles { Role }

// A form shows the message that follows each `where`.
pub type UserName = Text
  where not it.is_blank() and it.char_count() <= 100, "Enter a name of up to 100 characters."

// Whether an account is disabled, where queries and proofs can see it. Disabling one changes no
// listing or negotiation. An offer only stands while neither side's `times_disabled` has moved.
pub data Standing { is_disabled: Bool = false, times_disabled: Int = 0 }

// The two accounts in a negotiation.
pub data Parties { seller: Standing = Standing {}, buyer: Standing = Standing {} }

pub fn Parties.are_enabled(self) -> Bool { not @seller.is_disabled and not @buyer.is_disabled }

pub fn Parties.times_disabled(self) -> (Int, Int) {
  (@seller.times_disabled, @buyer.times_disabled)
}

// A seller pauses a listing, and staff take one down.
pub type Status = for_sale | paused | promised(buyer_id: Text) | taken_down

// Whether a promised car's seller wants other offers, in case the deal falls through. It's `unused`
// until they're first turned on in this deal, and whenever there's no deal. It's `barred` once
// staff have taken the car down, which only shows in its Status if the deal is called off.
pub type Backups = unused | on | off | barred

// An offer only stands for the `edition` that it was made on. A new one begins whenever the car is
// changed or leaves the board. If it leaves by date, that's at the next change to its listing.
// `revision` counts just the times that the car or its description was changed, or a photo removed.
pub data Listing {
  seller_id: Text,
  advert: Advert,
  status: Status = :for_sale,
  edition: Int = 1,
  revision: Int = 0,
  backups: Backups = :unused,
}

pub fn Listing.showing(self, is_backup: Bool) -> Showing {
  Showing { car: @advert.car, revision: @revision, is_backup }
}

// Lapses every offer, and outdates every screen that shows the car.
pub fn Listing.revised(self) -> Listing {
  Listing { ..self, edition: @edition + 1, revision: @revision + 1 }
}

// Every revision begins an edition too, so a move that noted none errs towards true.
pub fn Listing.is_revised_since(self, move: Move) -> Bool {
  revision = move.revision else return move.edition != @edition
  revision != @revision
}

pub fn Listing.is_on_board(self, seller: Standing, today: Date) -> Bool {
  is_open = @status is :for_sale or (@status is :promised(_) and @backups is :on)
  is_open and not seller.is_disabled and today <= @advert.departure.last_safe_day
}

pub fn Listing.takes_backups(self, seller: Standing, today: Date) -> Bool {
  @status is :promised(_) and @is_on_board(seller, today)
}

pub fn Listing.with_status(self, status: Status) -> Listing {
  Listing { ..self, status, backups: :unused, edition: @edition + 1 }
}

pub fn Listing.with_backups(self, backups: Backups) -> Listing {
  Listing { ..self, backups, edition: @edition + 1 }
}

// The edition stays if the car was taking backups, which makes those ordinary offers.
pub fn Listing.called_off(self, seller: Standing, today: Date) -> Listing {
  if @backups is :barred { return @with_status(:taken_down) }
  if not @takes_backups(seller, today) { return @with_status(:for_sale) }
  Listing { ..self, status: :for_sale, backups: :unused }
}

pub data ListingIndexes { seller: store.Index<Text> }

pub ListingIndexes is store.Indexes<Text, Listing> {
  fn add_keys(edit self, _id: Text, listing: Listing) { @seller.add(listing.seller_id) }
}

pub data Negotiation { earlier: List<Move>, latest: Move }

pub fn Negotiation.moves(self) -> List<Move> { @earlier + [@latest] }

// Whether the buyer proposed these terms, and has proposed nothing since.
pub spec fn Negotiation.is_buyers_latest(self, terms: Terms) -> Bool {
  spec made = @earlier + [@latest]
  any i in 0..made.size {
    made[i].kind is :propose
      and made[i].by is :buyer
      and made[i].terms == terms
      and every later in i + 1..made.size {
        made[later].kind is not :propose or made[later].by is :seller
      }
  }
}

pub fn Negotiation.buyers_offer(self) -> Move {
  @moves().last_where(move => move.kind is :propose and move.by is :buyer)
    else panic("a negotiation begins with an offer")
}

pub data NegotiationIndexes { buyer: store.Index<Text> }

pub NegotiationIndexes is store.Indexes<(Text, Text), Private<Negotiation>> {
  fn add_keys(edit self, key: (Text, Text), _row: Private<Negotiation>) { @buyer.add(key.1) }
}

// When an account sent each offer and message that may still count against its limits.
pub data Sends { offers: List<Moment> = [], messages: List<Moment> = [] }

pub type State {
  // By user id. Show these to others, and not email addresses.
  pub names: store.Table<Text, UserName> = store.Table(),
  pub standings: store.Table<Text, Standing> = store.Table(),  // of those who were ever disabled
  pub listings: store.Table<Text, Listing, store.InMemory, ListingIndexes> = store.Table(),
  // by the car's id and their own
  pub photos: store.Table<(Text, Text), SavedFile> = store.Table(),

  // By the ids of the car and the buyer. Only access.stet and the rules can look inside one.
  pub negotiations: store.Table<(
    Text,
    Text,
  ), Private<Negotiation>, store.InMemory, NegotiationIndexes> = store.Table(),

  // By the negotiation's key, and then in the order that they were sent.
  pub messages: store.Table<(Text, Text, Int), Private<Message>> = store.Table(),

  // By the sender's id. These are private too, since they show that someone is negotiating.
  pub sends: store.Table<Text, Private<Sends>> = store.Table(),
}

pub State is store.Tables

pub fn State.standing(self, user_id: Str) -> Standing {
  // The rules read standings through this too, so they wouldn't notice a mistake here.
  claim if @standings.row(user_id) is some(saved) {
    result == saved
  } else {
    not result.is_disabled
  }

  @standings.get(user_id) else Standing {}
}

pub fn State.parties(self, listing: Listing, buyer_id: Str) -> Parties {
  Parties { seller: @standing(listing.seller_id), buyer: @standing(buyer_id) }
}

// What's saved about one buyer and one car. Only claims can call this.
pub spec fn State.negotiation(self, car_id: Str, buyer_id: Str) -> Negotiation? {
  stored = try @negotiations.row((car_id, buyer_id))
  stored.read(private_rows.read_as(buyer_id))
}

pub fn State.put_negotiation(edit self, car_id: Str, buyer_id: Str, negotiation: Negotiation) {
  @negotiations.put((car_id, buyer_id), Private(buyer_id, negotiation))
}

pub const database = saved_state.Database<State>.new()

// Users sign in with an email address that they've shown is theirs. Their session is in a cookie.
pub const store_options: saved_state.Options = saved_state.Options {
  members: members.Options {
    token_transport: :cookie,
    names: :confirmed_emails,
    // So that an admin who leaves can be removed by another. Any admin can then demote or disable
    // the rest, so say that in your README.
    top_role: Role.admin.rank(),
  },
  // Anyone can join, so nobody may fill the disk with photos.
  files: attachments.Options { max_bytes_per_owner: 60_000_000, max_files_per_owner: 120 },
}

pub State is saved_state.Stored {
  keeps_members = true
  keeps_jobs = true
  keeps_files = true
  staff_role = Role.staff.rank()  // The lowest rank for an export that takes `Staff`.

  // This runs after every change, whichever mutation, job or sign-up made it. If a rule is broken,
  // nothing is saved. `stet prove` shows that no change breaks a rule that's `proved`.
  fn rules(before: State, after: State, edit tx: saved_state.Tx) {
    State { names, standings, listings, photos, negotiations, messages, sends } = after

    only_own_name = names.all_changes(before.names, (member_id, _, _) => member_id == tx.user_id)
    tx.guard_rule(
      "only staff can set someone else's name",
      only_own_name or tx.role >= Role.staff.rank(),
    )

    follows_members = standings.all_changes(before.standings, (id, _, now) => {
      now?.is_disabled == tx.members.get(id)?.disabled
    })

    tx.guard_rule("an account's standing agrees with its sign-in", follows_members)

    all_counted = standings.all_changes(before.standings, (id, _, _) => {
      counts_disabling(before.standing(id), after.standing(id))
    })

    kept_counts = tx.keeps_rule("offers lapse if an account is disabled", all_counted)
    proved require kept_counts

    only_own_listings = listings.all_changes(
      before.listings,
      (_, was, now) => may_change_listing(tx.user_id, tx.role, was, now),
    )
    kept_own_listings = tx.keeps_rule("only its seller can change a listing", only_own_listings)
    proved require kept_own_listings

    deals_hold =
      listings.all_changes(before.listings, (_, was, now) => keeps_promised_advert(was, now))
    kept_deals = tx.keeps_rule("only a promised car's departure can change", deals_hold)
    proved require kept_deals

    deals_untouched = listings.all_changes(before.listings, (id, was, now) => {
      some(:promised(buyer_id)) = was?.status else return true
      deal = inside(before.negotiations.get((id, buyer_id)))
      moves_departure_alone(was, now, deal, inside(negotiations.get((id, buyer_id))))
    })

    kept_untouched =
      tx.keeps_rule("a departure changes alone, and not once the deal is final", deals_untouched)
    proved require kept_untouched

    deals_in_time = listings.all_changes(before.listings, (id, was, now) => {
      some(:promised(buyer_id)) = now?.status else return true
      keeps_deal_in_time(was, now, inside(negotiations.get((id, buyer_id))))
    })

    kept_safe = tx.keeps_rule("a deal isn't put after the last safe day", deals_in_time)
    proved require kept_safe

    offers_lapse = listings.all_changes(before.listings, (_, was, now) => {
      outdates_old_offers(dubai_date(tx.now), was, now)
    })

    kept_lapses = tx.keeps_rule("offers lapse if the car changes or leaves the board", offers_lapse)
    proved require kept_lapses

    screens_lapse =
      listings.all_changes(before.listings, (_, was, now) => outdates_old_screens(was, now))
    kept_revisions = tx.keeps_rule("a change to the car outdates its screens", screens_lapse)
    proved require kept_revisions

    backups_asked_for = listings.all_changes(before.listings, (_, was, now) => {
      starts_backups_properly(tx.user_id, dubai_date(tx.now), was, now)
    })

    kept_choice =
      tx.keeps_rule("only the seller turns backups on, during a deal", backups_asked_for)
    proved require kept_choice

    none_when_final = listings.all_changes(before.listings, (id, was, now) => {
      if now?.backups != :on or was?.backups == :on { return true }
      now?.status is some(:promised(buyer_id))
        and not is_final(inside(negotiations.get((id, buyer_id))))
    })
      and negotiations.all_changes(before.negotiations, (key, _, now) => {
        not is_final(inside(now)) or listings.get(key.0)?.backups != :on
      })

    kept_final = tx.keeps_rule("a final deal takes no backups", none_when_final)
    proved require kept_final

    stay_down = listings.all_changes(before.listings, (_, was, now) => stays_down(was, now))
    kept_down = tx.keeps_rule("a promised car that's taken down never returns", stay_down)
    proved require kept_down

    only_own_photos =
      photos.all_changes(before.photos, (key, _, _) => listings.get(key.0)?.seller_id == tx.user_id)
    kept_photos = tx.keeps_rule("only its seller changes a car's photos", only_own_photos)
    proved require kept_photos

    photos_hold =
      photos.all_changes(before.photos, (key, _, _) => may_change_photos(listings.get(key.0)))
    kept_frozen = tx.keeps_rule("a car that's promised or taken down keeps its photos", photos_hold)
    proved require kept_frozen

    removals_lapse = photos.all_changes(before.photos, (key, was, _) => {
      was is none or is_revised(before.listings.get(key.0), listings.get(key.0))
    })

    kept_removals = tx.keeps_rule("offers lapse if a photo is removed or replaced", removals_lapse)
    proved require kept_removals

    only_own_moves = negotiations.all_changes(before.negotiations, (key, _, now) => {
      is_own_side(tx.user_id, key.1, before.listings.get(key.0), inside(now)?.latest.by)
    })

    kept_own_moves =
      tx.keeps_rule("only its buyer and seller move in a negotiation", only_own_moves)
    proved require kept_own_moves

    only_grows = negotiations.all_changes(before.negotiations, (_, was, now) => {
      adds_one_move(inside(was), inside(now))
    })

    kept_history = tx.keeps_rule("what has been offered is never rewritten", only_grows)
    proved require kept_history

    in_time = negotiations.all_changes(before.negotiations, (key, _, now) => {
      hands_over_in_time(dubai_date(tx.now), before.listings.get(key.0), inside(now))
    })

    kept_in_time = tx.keeps_rule("a handover is between today and the last safe day", in_time)
    proved require kept_in_time

    on_present_edition = negotiations.all_changes(before.negotiations, (key, _, now) => {
      proposes_on_present_edition(before.listings.get(key.0), inside(now))
    })

    kept_edition = tx.keeps_rule("a proposal notes the edition that's for sale", on_present_edition)
    proved require kept_edition

    on_present_revision = negotiations.all_changes(before.negotiations, (key, _, now) => {
      proposes_on_present_revision(before.listings.get(key.0), inside(now))
    })

    kept_revision = tx.keeps_rule("a proposal notes the car's revision", on_present_revision)
    proved require kept_revision

    only_newest = negotiations.all_changes(before.negotiations, (key, was, now) => {
      accepts_only_newest(before.listings.get(key.0), inside(was), inside(now))
    })

    kept_newest = tx.keeps_rule("only the newest proposal can be accepted", only_newest)
    proved require kept_newest

    deals_stand = negotiations.all_changes(before.negotiations, (key, _, now) => {
      accepts_only_for_sale(before.listings.get(key.0), inside(now))
    })

    kept_place = tx.keeps_rule("a backup never displaces a deal", deals_stand)
    proved require kept_place

    only_enabled = negotiations.all_changes(before.negotiations, (key, was, now) => {
      trades_while_enabled(before.parties_to(key.0, key.1), inside(was), inside(now))
    })

    kept_enabled = tx.keeps_rule("a disabled account's offers have lapsed", only_enabled)
    proved require kept_enabled

    deals_end_properly = negotiations.all_changes(before.negotiations, (_, was, now) => {
      sees_deal_through(dubai_date(tx.now), inside(was), inside(now))
    })

    kept_endings =
      tx.keeps_rule("a deal is called off, or confirmed from its day", deals_end_properly)
    proved require kept_endings

    both_confirm = negotiations.all_changes(before.negotiations, (_, was, now) => {
      is_final_by_both(inside(was), inside(now))
    })

    kept_both = tx.keeps_rule("neither side makes a deal final alone", both_confirm)
    proved require kept_both

    only_own_messages = messages.all_changes(before.messages, (key, was, now) => {
      was is none and is_own_side(tx.user_id, key.1, before.listings.get(key.0), inside(now)?.by)
    })

    kept_messages =
      tx.keeps_rule("a message is in its sender's name, and is never changed", only_own_messages)
    proved require kept_messages

    only_to_enabled = messages.all_changes(before.messages, (key, _, _) => {
      before.parties_to(key.0, key.1) is some(parties) and neither_is_disabled(parties)
    })

    kept_silence = tx.keeps_rule("nobody writes to a disabled account", only_to_enabled)
    proved require kept_silence

    (had_sent, has_sent) = (before.sends_of(tx.user_id), after.sends_of(tx.user_id))
    is_offer_counted = adds_send(had_sent.offers, has_sent.offers, tx.now, most: 100)
    is_message_counted = adds_send(had_sent.messages, has_sent.messages, tx.now, most: 300)
    all_are_counted = negotiations.all_changes(before.negotiations, (_, _, now) => {
      inside(now)?.latest.kind != :propose or is_offer_counted
    }) and messages.all_changes(before.messages, (_, _, _) => is_message_counted)

    kept_limits = tx.keeps_rule("what's sent counts against its sender's limit", all_are_counted)
    proved require kept_limits

    // The rule above would let several be saved in one change, and counted as one.
    moves_added = negotiations.total_change(before.negotiations, row => move_count(row))
    is_single = moves_added <= 1 and messages.total_change(before.messages, _ => 1) <= 1
    kept_single = tx.keeps_rule("a change has at most one move and one message", is_single)
    proved require kept_single

    counts_stay = sends.all_changes(before.sends, (id, _, _) => {
      id == tx.user_id
        and (has_sent.offers == had_sent.offers or is_offer_counted)
        and (has_sent.messages == had_sent.messages or is_message_counted)
    })

    kept_sends = tx.keeps_rule("an account's sends are only added to, and by itself", counts_stay)
    proved require kept_sends
  }

  // A listing names one buyer, and these two rules make that the only one who has a deal on it.
  fn invariants(before: State, after: State, edit checks: saved_state.Checks) {
    State { listings, negotiations, .. } = after

    deals_are_promised = negotiations.all_changes(before.negotiations, (key, _, now) => {
      is_deal(inside(now)) == (listings.get(key.0)?.status == :promised(key.1))
    })

    kept_promised = checks.keeps_rule("a deal's car is promised to its buyer", deals_are_promised)
    proved require kept_promised

    promises_have_deals = listings.all_changes(before.listings, (id, was, now) => {
      if was?.status == now?.status { return true }
      if was?.status is some(:promised(buyer_id))
          and is_deal(inside(negotiations.get((id, buyer_id)))) {
        return false
      }

      some(:promised(new_buyer_id)) = now?.status else return true
      is_deal(inside(negotiations.get((id, new_buyer_id))))
    })

    kept_deals = checks.keeps_rule("a promise begins and ends with its deal", promises_have_deals)
    proved require kept_deals
  }
}

// The rules have to read everyone's rows. A claim in main.stet stops other code from calling this.
fn inside<T: Copy + Owned>(row: Private<T>?) -> T? {
  stored = try row
  stored.read(private_rows.read_as(stored.owner))
}
