# Sell It, Drive It Longer

A used car board for people leaving Dubai. A seller lists a car with their flight, their daily rental cost and the last safe day for the paperwork. Buyers offer a price and a handover day, and the seller sees the offers ranked by what's left after renting until the flight. The seller can counter with a later day, and is shown the price that would be equally good. Once there's a deal, they can take backup offers in case it falls through, and can still move their flight. Listings have photos, and each negotiation has private messages and email alerts.

    stet run --watch    # serves it at http://127.0.0.1:8081, and prints mail in place of sending it
    stet test           # needs Node 22.15 or later, and Chromium. --scripts needs Python 3.8 too
    stet prove

It needs no settings to start. Create an account with the code that it prints, and a second in another browser to make an offer. [NOTES.md](NOTES.md) has the rules and the open questions.

## What's proved
The proofs are about the server. They trust Stet's store, and say nothing of a call that panics.

### Deals
These hold for every change that the server makes, even one that's added later. They're the rules in src/state.stet and src/rules.stet.
- No handover is offered, countered or accepted for a day after the last safe day, or before today. No new departure has a last safe day that's before its deal's day.
- Only the newest offer or counteroffer is accepted, by the other side and on its own terms.
- An offer isn't accepted if, since it was made, the car's facts or description have changed, a photo has been removed, a deal has begun, or the car has been paused, taken down or past its last safe day.
- Asking whether a car has changed since an offer never misses new facts, a new description or a removed photo. It's only tested that this is asked of the buyer's last offer, that they're shown the notice, and that no other change brings it.
- Nothing is offered, countered, accepted or written to a disabled account. No offer is accepted if either account has been disabled since it was made.
- A car has a deal with at most one buyer. Meanwhile its photos and its advert don't change, apart from its departure: the flight, the last safe day and the daily rental.
- A new departure leaves the deal's buyer, price, day and confirmations as they were, never calls it off, and turns backups neither on nor off. None is saved once the deal is final.
- Nothing is accepted while a deal stands. A backup is accepted only after the deal that it was made under is called off, and never if backups ended or another deal began in between.
- Every deal starts with backups off. Only the seller turns them on, and not after the last safe day. A final deal has them off, and a promised car that's taken down never takes another offer.
- Every deal begins with an acceptance. It can then only be called off, or confirmed on or after its day. It's final only when both sides have confirmed it since that acceptance.
- Only its buyer and the seller act or write in a negotiation, each as themselves, and nothing there is rewritten.
- Only its seller changes a car's advert or photos. A buyer can only begin or end their own deal, or end its backups, as a final confirmation does. Staff can only take the car down.
- An account sends at most 100 offers and counteroffers, and 300 messages, in any 24 hours.

Those rules have three limits:
- They go by what has been saved. That pausing a car, taking it down, stopping backups or disabling an account does get saved is only tested.
- They suppose that the server's clock doesn't go back.
- They don't cover what an earlier release saved. NOTES.md says which old offers and deals still stand.

These are proved of the calls in src/negotiations.stet and src/listings.stet:
- An offer or a counteroffer is saved with the price and day that were sent.
- Each offer or answer says what was on its sender's screen. It's refused if the car's facts or description have changed since, a photo has been removed, or a newer offer or answer has come. An offer on a promised car is also refused unless the screen showed it as a backup.
- The page is given the same price, day and car to show as to send back.
- A call-off keeps just the backups that stood. If any did, the car is back on sale.
- Editing a listing mails nobody, and adds nothing to any negotiation, though it may lapse offers.
- Accepting the other side's newest offer or counteroffer always works, if it stands, the car is for sale and the screen is up to date.
- Until a deal is final, its seller's new departure is always saved as it was sent, if its dates are valid, its last safe day is the deal's day or later, and the form is up to date. That lapses no backup, though one may become too late. That other bad dates are refused is only tested.

It's only tested that any other valid request goes through, such as an offer, a call-off or a confirmation.

### Money and the ranking
- An offer's value is its price less the daily rental for each day from the handover to the flight. It's never more than the price, and paying more for a later day is never worth less.
- The equally good price has exactly the offer's value, and is found whenever there's such a price.
- A seller's ranking has each buyer's latest offer, once, if it can still be accepted, or could be but for the present deal or a counteroffer that still stands. It has no others, so no ranked handover has passed or is after the last safe day.
- The best value comes first, by the listing's present flight and rental. A tie goes to the earlier handover.

That each screen gives those sums the right offer and day, and shows their answers, is only tested.

### Privacy
src/privacy.stet proves these of anyone who is neither a negotiation's buyer nor its seller, including staff:
- No reply or refusal that they get about cars, photos, offers or messages depends on whether that negotiation exists, what's in it, or who a car is promised to. That includes the reply to their own acceptance or call-off. So a deal's buyer can't tell whether any backup exists.
- Nobody's action copies any of that to where they can read it. All that they learn is that a car has been promised, has stopped taking backups, or is no longer promised.
- No reply says why a promised car's backups are off. That bidders can't work it out isn't proved. Tests only check that they get the same words and mail whether the seller stopped backups, the deal became final or staff took the car down. They do see a takedown if the deal is then called off.

A little can still be inferred from a change that went through. Someone who sees a promised car's flight move, or its backups come on, can tell that its deal wasn't yet final. A deal is also known to be no later than the last safe day, so moving that day earlier narrows it down. Whether a change goes through can also depend on its sender's daily limit, or on how many offers it would lapse.

The proof covers the reads and writes that are listed in its `Query` and `Write`, so a new one has to be added there. Until it is, only src/access.tests checks it. It trusts sign-in to say who is asking, the photo routes to call `file_for` and `attach`, and disabling to change nothing of the app's but by `set_standing`. It doesn't cover the rest of accounts, mail, logs or how long a reply takes.

## What's checked as it runs
- Only staff can set someone else's name.
- When the app's record of who is disabled changes, it agrees with sign-in. A first offer also checks that neither account is disabled.
- On every write to a negotiation, its buyer isn't the seller, and it and the listing agree about the deal. The proofs start from any saved rows, so they rest on this check.
- Each field is within its limit, including a search's words.

## What's only tested
- Everything on the page, including each figure that it shows and that it sends the proposal that's on the screen.
- That someone is told, and their first press stopped, when a move replaces the terms that they've entered. src/proposal_forms.tests has the move arrive in eight ways.
- That photos keep the order in which they were chosen, and that a message or a description is laid out from its first letter.
- Today's date in Dubai, which every rule about days is given.
- That the whole server keeps negotiations private, with sign-in and every route. Outsiders' replies are compared with a secret and without it. Who gets each mail, and when, is only tested too.
- When someone may propose, decline or withdraw. src/model.tests compares that, deals, backups, new departures, the mail for backups and offers, whether a car has changed since an offer, and the ranking with a plain model, on random histories.
- That a car which is taking backups is on the board, marked and after those for sale, and that a buyer is told what a backup is before sending one.
- That bidders can't tell when a deal becomes final after the last safe day, if its backups were still on.
- That a seller is told how many offers will lapse, and that a new photo, price, area or departure lapses none.
- That disabling an account, now or under an earlier release, gets into the app's record and takes its cars off the board.
- That a handover which the seller confirmed alone, under an earlier release, still opens as handed over, and that a deal which one left after the last safe day can still be confirmed or called off.
- The lists of sales and purchases, what's waiting for an answer, when a deal is overdue, and the negotiations below the ranking.
- Lost replies, moves that are sent at once, and crashes during an acceptance.
- Search, accounts and the limits within one negotiation. test/full_board.py sends the costliest searches, a flood of offers, and 80 backups during 20 changes of flight to a board of 2,003 cars, and src/board.tests limits a search's memory. Its time still grows with every car that was ever listed.
- That a photo is at most 1,440 pixels each way. The server reads that from the file's header, and doesn't decode it.
- That a photo loses its metadata, such as where it was taken. The page removes that, so a file that's sent straight to the server keeps it.

## The code
- share/ has what the page and the server both use. Start with share/pricing.stet.
- src/ is the server. state.stet has the data, access.stet says who may see it, and bargaining.stet says which moves are allowed. privacy.stet and access_lemmas.stet are only proofs.
- site/ is the page, which starts in site/src/app.stet.

The page uses Stet's look, data table, pagination, zoomable, uploads, dialog, menus, relative time, avatar and icons. It leaves the combobox, since every choice fits in a short select, and the range slider, since a budget has only an upper end. It has no toasts, tabs or tooltips, since each result and hint is shown in place, and each list has its own address.

A message or a description takes its direction from its first letter, and keeps it on every line. So an Arabic one that begins with a Latin word, such as a make, is laid out from the left, and may read out of order.

Anyone can join, with a code that's mailed to them. Staff can take listings down, and invite or disable members at /people. Admins also give roles, and can demote or disable each other.

## Putting it online
Stet's pages are experimental, and `stet doc KNOWN.pages` lists their known bugs.

For a hosting service, run `stet release --verify --target x86_64-linux-gnu` and then `stet deploy docker`, which adds a Dockerfile and out/backup. Ship everything in out/, and give it these settings. `stet doc DEPLOY BACKUPS` has the rest.
- HOST=0.0.0.0 serves other machines, and PORT is 8080 by default. HOSTS lists the names that people call it by, separated by commas, such as notes.example.com or a router's nas.lan or nas.fritz.box. The server refuses any other, apart from an address or a local name such as localhost.
- STET_BEHIND_PROXY=https says that a proxy in front of it handles TLS. With no proxy, as on a local network, set it to `none`. Passwords and cookies then travel unencrypted.
- DATA is the folder that it saves in, which has to be on a disk that lasts. After the first start, set DATA_THERE=1, so that it won't start empty if that disk is missing. Back it up with `out/backup --from FOLDER --to NEW_FOLDER`, and never with cp. Do that before an upgrade too, since an earlier release may not start on what a later one has saved.
- ADMIN_EMAIL and ADMIN_PASSWORD add an admin. Use an address that's yours, since its mail can reset the password. If no admin can sign in, a new address adds another.
- SMTP is the mail relay's HOST:PORT, and SMTP_LOGIN is user:password@HOST if it needs a login. MAIL_FROM is the sender's address, and SITE_URL is where a mail's links lead.
