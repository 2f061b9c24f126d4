// Mail that tells someone that the other side has acted. It only has a link, so that prices and
// messages stay in the app.
import error
import json { Json }
import smtp
import server/backend { Tx }
import server/jobs
import server/mail
import ../share/calendar { dubai_date }
import ../share/moves { MoveKind, Side }
import ./access { Seat }
import ./bargaining
import ./chat
import ./mail_settings { Mailer }
import ./state { database, State }

data Alert { to_id: Text, subject: Text, car_id: Text, buyer_id: Text }
Alert is Json { is_saved = true }

data Alerts {}

Alerts is jobs.Queue {
  name = "alerts"
  Value = Alert
}

table subject_of(kind: MoveKind, by: Side) -> Str {
  :propose  | :buyer  => "You have an offer for your car"
  :propose  | :seller => "You have a counteroffer"
  :accept   | _       => "Your offer was accepted"
  :decline  | _       => "Your offer was declined"
  :withdraw | _       => "An offer was withdrawn"
  :call_off | _       => "Your deal was called off"
  :confirm  | _       => "Your handover is waiting for you to confirm it"
  :complete | _       => "Your handover was confirmed"
}

pub fn of_first_offer(edit tx: Tx, sender: Seat) {
  add(edit tx, sender, subject_of(:propose, :buyer))
}

// Call this, or `of_message`, before saving what it's about.
pub fn of_move(db: State, edit tx: Tx, sender: Seat, kind: MoveKind) {
  before =
    bargaining.stage(sender.listing, sender.parties, sender.negotiation.latest, dubai_date(tx.now))

  // The other side would otherwise go on thinking that there's nothing to answer.
  is_restart = kind is :propose and not before.is_open()
  is_urgent = kind is :accept | :call_off | :confirm or is_restart
  if is_urgent or not has_just_written(db, sender, tx.now) {
    add(edit tx, sender, subject_of(kind, sender.side))
  }
}

pub fn of_message(db: State, edit tx: Tx, sender: Seat) {
  if not has_just_written(db, sender, tx.now) { add(edit tx, sender, "You have a message") }
}

// What a promised car's other buyers are told. `lapsed` doesn't say why.
pub table BackupNews | subject: Str {
  invited            | "A car that you made an offer on is taking backup offers"
  freed              | "The car is back on sale, so your backup can now be accepted"
  lapsed             | "Your backup has lapsed, and the car is promised to another buyer"
}

// Call this before saving the listing, while its backups still stand.
pub fn of_backups(db: State, edit tx: Tx, car_id: Str, news: BackupNews) {
  today = dubai_date(tx.now)
  buyer_ids = access.buyers_to_mail(db, car_id, seat => {
    latest = seat.negotiation.latest
    if news is :invited { return latest.kind is :propose }
    bargaining.stage(seat.listing, seat.parties, latest, today).is_open()
  })

  for buyer_id in buyer_ids {
    Alerts {}.add(edit tx, buyer_id, Alert {
      to_id: buyer_id,
      subject: news.subject,
      car_id,
      buyer_id,
    })
  }
}

// A run of offers and messages from one person makes only one mail.
fn has_just_written(db: State, sender: Seat, now: Moment) -> Bool {
  chat.entries(db, sender).last() is some(last) and last.by == sender.side and now - last.at < 1h
}

fn add(edit tx: Tx, sender: Seat, subject: Str) {
  to_id = sender.other_id()
  Alerts {}.add(edit tx, to_id, Alert {
    to_id,
    subject,
    car_id: sender.car_id,
    buyer_id: sender.buyer_id,
  })
}

// Sends alerts until the server stops. account_mail.stet logs what's wrong with the settings.
pub fn send_queued() {
  (mailer, site_url) = (mail_settings.mailer(), mail_settings.site_url()) catch _ { return }
  Alerts {}.run_calls(database, :one_peer, job => send(mailer, site_url, job))
}

// If this fails, it's called again later.
fn send(mailer: Mailer, site_url: Href, job: jobs.Job<Alert>) {
  alert = job.value
  member = database.members().get(alert.to_id) else return
  if member.disabled { return }
  address =
    smtp.Address.parse_international(member.name) else fail jobs.give_up(error.other("bad address"))
  link: Href = "{site_url}/cars/{alert.car_id}/offers/{alert.buyer_id}"
  message = smtp.Mail {
    sender: smtp.Mailbox { name: "Sell It, Drive It Longer", address: mailer.sender },
    to: [smtp.Mailbox { name: "", address }],
    subject: alert.subject,
    text: "{alert.subject}.\n\n{link}\n",
  }

  jobs.require_sent(mail.try_send_smtp(mailer.relay, job.idempotency_key, message))
}
