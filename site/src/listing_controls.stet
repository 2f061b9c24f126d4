// Whether a car is on the board, and the buttons that change that.
import icons { Icon }
import router
import widgets/dialog
import ../../share/moves { lapse_warning }
import ../../src/lapses
import ../../src/listings { Availability, ShownListing }

pub table availability_text(availability: Availability) -> Str {
  :on_board        => "On the board"
  :paused          => "Off the board"
  :overdue         => "Off the board, since its last safe day has passed"
  :seller_disabled => "Off the board, since its seller's account is disabled"
  :promised        => "Promised to a buyer"
  :taking_backups  => "Promised, taking backups"
  :taken_down      => "Taken down by staff"
}

pub view ListingControls(listing: ShownListing) {
  if listing.may_edit {
    <div class="row">
      <a class="button" href="/cars/{listing.id}/edit"><Icon name={icons.pencil}/>"Edit"</a>
      if listing.availability is :paused {
        <button class="primary" on.click={await Server.listings.set_paused(listing.id, false)}>
          "Put back on the board"
        </button>
      } else if listing.availability is :on_board {
        <button class="ghost" on.click={await pause(listing.id)}>"Take off the board"</button>
      }
    </div>
  } else if listing.may_take_down {
    <button class="ghost danger" on.click={await take_down(listing)}>"Take down"</button>
  }
}

fn pause(id: Text) {
  count = await Server.lapses.count(id)
  lapsing = if count > 0 { lapse_warning(count) } else { "Open offers will lapse" }
  detail = "{lapsing}. You can put the car back later."
  if await dialog.confirm("Take it off the board?", detail, accept: "Yes, take it off") {
    await Server.listings.set_paused(id, true)
  }
}

fn take_down(listing: ShownListing) {
  deal = if listing.availability is :taking_backups { " Its deal stays." } else { "" }
  detail = "Its seller won't be able to put it back.{deal}"
  if await dialog.confirm(
    "Take this listing down?",
    detail,
    accept: "Yes, take it down",
    is_destructive: true,
  ) {
    await Server.listings.take_down(listing.id)
    router.push("/")
  }
}
