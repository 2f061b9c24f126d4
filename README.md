# Sell It, Drive It Longer

A used car board for people leaving Dubai. A seller lists a car with their flight, their daily rental cost and the last safe day for the paperwork. Buyers offer a price and a handover day, and the seller sees the offers ranked by what's left after renting until the flight. The seller can counter with a later day, and is shown the price that would be equally good. Listings have photos, and each negotiation has private messages and email alerts.

    stet run --watch    # serves it at http://127.0.0.1:8081, and prints mail in place of sending it
    stet test           # needs Node 22.15 or later, and Chromium
    stet prove

It needs no settings to start. Create an account with the code that it prints, and a second in another browser to make an offer. [NOTES.md](NOTES.md) has the rules and the open questions.

## What's proved
Of every mutation, by the rules in src/state.stet and src/rules.stet:
- No handover is offered, countered or accepted for a day after the last safe day, or before today. Working out today's date in Dubai is only tested.
- Only the newest offer or counteroffer is accepted, by the other side and on its own terms. That it's the one on the person's screen is only tested.
- An offer isn't accepted if the car's facts have changed since, or if the car has been paused, taken down or promised since. That an offer notes the right edition of the listing is only tested.
- A car has a deal with at most one buyer, and its advert doesn't change meanwhile.
- Only its buyer and the seller move or write in a negotiation, each as themselves, and nothing there is rewritten.
- Only its seller changes a car's advert or photos.

Those proofs start from any saved rows, so two facts are also checked on every write to a negotiation: that its buyer isn't the seller, and that it and the listing agree about the deal.

Of the functions that work things out:
- An offer's value is its price less the daily rental for each day from the handover to the flight. It's never more than the price, and paying more for a later day is never worth less.
- The equally good price has exactly the offer's value, and is found whenever a valid price has.
- The ranking has every open offer that it's given, in order of value. Finding the offers, and which are open, is only tested.
- The check on an acceptance lets through every offer that still stands. That the deal is then saved is only tested.
- The function that opens a negotiation does so only for its buyer or the seller, and the compiler checks that queries have no other way in. That it's told who is really asking is only tested.

## What's only tested
- Everything on the page, including each figure that it shows.
- That another buyer, an onlooker or an admin can't tell that a negotiation exists. Their replies are compared with it and without it.
- Stale screens, lost replies, three buyers accepting at once, and crashes during an acceptance.
- Declining, withdrawing, calling off and confirming a handover, and search, mail, limits and accounts.
- That a photo loses its metadata, such as where it was taken. The page removes that, so a file that's sent straight to the server keeps it.

## The code
- share/ has what the page and the server both use. Start with share/pricing.stet.
- src/ is the server. state.stet has the data, access.stet says who may see it, and bargaining.stet says which moves are allowed.
- site/ is the page, which starts in site/src/app.stet.

The page uses Stet's look, data table, pagination, zoomable, uploads, dialog, menus, relative time, avatar and icons. It leaves the combobox, since every choice fits in a short select, and the range slider, since a budget has only an upper end. It has no toasts, tabs or tooltips, since each result and hint is shown in place, and each list has its own address.

Anyone can join, with a code that's mailed to them. Staff can take listings down, and invite or disable members at /people. Admins also give roles, and can demote or disable each other.

## Putting it online
Stet's pages are experimental, and `stet doc KNOWN.pages` lists their known bugs.

For a hosting service, run `stet release --verify --target x86_64-linux-gnu` and then `stet deploy docker`, which adds a Dockerfile and out/backup. Ship everything in out/, and give it these settings. `stet doc DEPLOY BACKUPS` has the rest.
- HOST=0.0.0.0 serves other machines, and PORT is 8080 by default. HOSTS lists the names that people call it by, separated by commas, such as notes.example.com or a router's nas.lan or nas.fritz.box. The server refuses any other, apart from an address or a local name such as localhost.
- STET_BEHIND_PROXY=https says that a proxy in front of it handles TLS. With no proxy, as on a local network, set it to `none`. Passwords and cookies then travel unencrypted.
- DATA is the folder that it saves in, which has to be on a disk that lasts. After the first start, set DATA_THERE=1, so that it won't start empty if that disk is missing. Back it up with `out/backup --from FOLDER --to NEW_FOLDER`, and never with cp.
- ADMIN_EMAIL and ADMIN_PASSWORD add an admin. Use an address that's yours, since its mail can reset the password. If no admin can sign in, a new address adds another.
- SMTP is the mail relay's HOST:PORT, and SMTP_LOGIN is user:password@HOST if it needs a login. MAIL_FROM is the sender's address, and SITE_URL is where a mail's links lead.
