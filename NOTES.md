# Notes

## Open questions
There are none.

## Rules that always hold
### Who may see and do what
- A visitor sees no cars, since a flight date says when a home will be empty. Anyone may join, and every member can both sell and buy.
- A member sees the cars on the board, their own cars, and the cars that they've made an offer on. That includes each one's flight date and daily rental.
- A negotiation is seen only by its buyer and the car's seller. Nobody else can tell that it exists, not even staff. So a deal's buyer can't tell whether any backup exists.
- Once there's a deal, other buyers and staff learn only whether the car is promised and taking backups, and nothing of the deal's buyer, price, day or confirmations. Everyone who can see the car sees its present flight, last safe day and daily rental, though a change to those shows that the deal wasn't yet final, and is no later than the last safe day.
- Only its seller can edit a listing. Staff can take one down for good, and can do nothing else to it. They can take down a promised car only while it's taking backups. Its deal stays, and it never returns to the board, even if that deal is called off.
- When staff take down a promised car, the deal's buyer is told so in the deal. Other bidders aren't, until that deal is called off.
- Nobody acts or writes in someone else's name, and nobody bids on their own car.

### Money
- An offer's value is its price, less the daily rental for every day between the handover and the flight. The day of the handover is rented and the day of the flight isn't, so the 10th to the 25th costs 15 days.
- The seller's offers are ranked by that value. One that has lapsed or been turned down, or whose handover would be refused, isn't ranked.
- The price that's shown as equally good leaves the seller exactly as much as that buyer's latest offer would.
- A form never sends terms that replaced what someone had entered without their being told.

### Dates
- The last safe day is never after the flight.
- A handover after the last safe day, or on a day that has passed, can't be offered, countered or accepted.
- No change puts a deal's day after the last safe day. A departure that would is refused whole, and the seller is told the deal's day, and that they have to call it off first.
- A deal that an earlier release left after the last safe day stays, and can be confirmed or called off, but its next departure has to obey that rule. If it's after the flight, no rental comes off its price.

### Deals
- Only the newest offer or counteroffer can be accepted, only by the other person, and only on its own terms.
- A car is promised to one buyer at a time. It's off the board meanwhile, unless it's taking backups.
- Only its seller can change a promised car's departure, which is its flight, last safe day and daily rental, and only until the deal is final. Nothing else in its listing can change, and nor can its photos.
- Such a change never alters the deal's buyer, price, day or confirmations, and never calls it off. It turns backups neither on nor off, and mails nobody.
- Nobody is held to an offer that they made before the car's facts or description were changed, a photo was removed, either account was disabled, or the car was taken off the board or promised to someone else. An offer that lapsed when a deal began never stands again.
- The one exception is an offer from before the app recorded changed descriptions, removed photos and disablings. An upgrade lapses no offer, so that one stands until its day passes.
- A buyer is told, before they offer again, if the car's facts or description have changed since their last offer, or a photo has been removed. No other change brings that notice, except that an offer from before this rule gets it after any change that lapses a car's offers.
- Every deal begins with an acceptance, and is final only once both sides have confirmed the handover, in either order, on or after its day. Until then either side can call it off, even one who has confirmed, and the car goes back on sale, unless staff took it down. A confirmation never carries over to a later deal.
- A handover that the seller confirmed alone, under an earlier release, stays final.
- What has been offered or said is never rewritten.

### Backups
- Every deal, old or new, starts with backups off. Only the seller turns them on, and not once the deal is final, the last safe day has passed or staff have taken the car down.
- Anyone but the seller and the deal's buyer can make a backup offer. They're first told that it can be accepted if the deal falls through, and an offer from a screen that showed the car as for sale is refused.
- A backup never displaces a deal. It can be accepted only after the deal that it was made under is called off, and never if backups ended in between.
- When either side calls off, the backup offers and counteroffers that stand become ordinary ones, on the same terms. Nothing is accepted automatically.
- Backups end when the seller turns them off, the handover becomes final or staff take the car down. The car leaves the board, and every backup lapses for good. Their buyers are told only that, and that the car is promised, in the same words each time.

### Disabled accounts
- A disabled account's cars are off the board and take no offers, even one whose deal is called off meanwhile.
- Staff can't open those cars, so they have to take one down before disabling its seller, or after enabling them.
- Every offer and counteroffer to or from it has lapsed, and nobody can send it a new one, or a message.
- Its deals stay, and the other side can call off one that isn't final.
- The other side of each of its negotiations is told there that it's disabled. Staff learn nothing of those negotiations.
- Enabling it returns its cars as they'd otherwise be, and no offer or counteroffer.

## Other rules
- Dates are Dubai's, and money is in whole dirhams. A flight has to be less than a year away.
- A car leaves the board when its last safe day ends, and comes back if its seller moves that day. Its offers and counteroffers have lapsed by then.
- An offer that's after a new last safe day can't be accepted. It stands again if that day is moved back before the car has left the board, so it can still be withdrawn. The same goes for a counteroffer, and the negotiation tells both sides that it can stand again.
- An offer's value may be negative. Values follow the listing's present flight and rental, and so does a deal's.
- A promised car's departure is changed on the car's page, with the usual checks, even if staff have taken the car down. If anything else is changed along with it, nothing is saved.
- A new departure affects backups as it would offers on a car that's for sale. It doesn't outdate a screen from which the deal is confirmed or called off.
- The ranking goes by each buyer's latest offer, even while the seller's counteroffer to it stands. A tie goes to the earlier handover.
- A counteroffer keeps an offer in the ranking only while the offer could have been accepted without it. Once the offer has lapsed, been declined, or its day has passed or is too late, the negotiation is listed below the ranking, and the counteroffer can still be accepted.
- A counteroffer may keep the buyer's date and change only the price. It can't ask for an earlier date.
- The form for an offer or a counteroffer starts again after each move. A buyer's starts from the newest terms. A seller's starts from their counteroffer while that stands, and otherwise from the equally good price on the last safe day.
- If that replaces terms that were entered and not sent, the form quotes them and stops the first press, whoever made the move. The other side's move stops one press even if nothing was entered. After a reload, typing that can't be put back is only quoted, and no press is stopped.
- If another buyer's offer is better, a seller who counters is also shown the price that matches it.
- Either side can replace or withdraw their own proposal. That never brings an older one back.
- If the buyer ends a negotiation, only they can restart it. Both can still send messages.
- A car's facts are its make, model, year, kilometers, body, color and specs. Changing those or the description, or removing a photo, lapses every offer and counteroffer, even if it's changed back, and nothing can be sent from a screen that was drawn before. Adding a photo lapses nothing, and nor do the asking price, area or departure. A lapsed offer can be countered or made again.
- The notice that a car has changed is above the buyer's form, and links to the listing. It stays until they offer again, even if the change is undone, and doesn't block them.
- Before such a change, a pause or turning backups off, the seller is told how many offers will lapse, and can back out. A negotiation counts once, if its newest offer or counteroffer is open or is only too late. Any of those but a pause is refused if more would lapse than they were told of.
- Both sides see who has still to confirm a handover, and the first confirmation counts as waiting for the other's answer. Someone whose screen didn't yet show it has to press again, since theirs would now be final.
- From the day after its handover day, a deal that neither side has confirmed is shown to both as "Overdue", and counts as waiting for both.
- A car that's taking backups is on the board, marked "Promised, taking backups", after all the cars for sale in every order. The board counts it apart from those. The deal's buyer is shown that backups are on.
- A car isn't taking backups after its last safe day, or while its seller is disabled. Nobody is mailed about either. They're on again when the seller moves that day or is enabled, and the earlier backups stay lapsed.
- Backups are offered, countered, declined, withdrawn, mailed and limited as other offers are, but aren't waiting for anyone's answer. A move from a screen that showed a backup is refused once the car is back on sale, and can be sent again.
- The seller sees the backups below the deal, ranked as usual, each with how much more or less it leaves than the deal. The list of sales gives the deal's value.
- Before calling off, the seller is shown what the best ranked backup would leave, or that there's none. If that changes while they're deciding, they're asked again.
- The first time that backups are turned on in a deal, each other bidder whose negotiation's last move is an offer or counteroffer is mailed an invitation. Those stay lapsed until they're made again.
- Each buyer whose backup offer or counteroffer stands is always mailed when the deal is called off, or when backups end. One whose backup is too late isn't. After a call-off, theirs is an ordinary offer that's too late.
- The other side of a disabled account's deal can still confirm the handover, which is final if that account had confirmed it.
- Each side is mailed a link when the other acts. Someone who acts again within an hour, unanswered, causes no more mail, unless they accept or call off a deal, or are the first to confirm its handover. An offer or a counteroffer is always mailed if the one before it no longer stands, whether that was ended, has lapsed, or its day has passed or is too late.
- A search has up to 100 characters. The page ignores any more that are in its address.
- A photo is a JPEG or a PNG of up to 1,440 pixels each way. The page turns any picture that the browser can read into one.
- Photos are saved in the order that they were chosen or dropped, so if there are too many, the first that fit are kept. One that fails doesn't stop the rest, and if it's tried again it goes last.
- An account can list 25 cars, with 6 photos each and 60 MB or 120 photos in all. In one negotiation, each side can send 20 offers and 50 messages a day.
- In any 24 hours an account can send 100 offers and counteroffers, and 300 messages, over all cars together. A refusal names the limit, saves nothing, mails nobody and doesn't count. Only what the account itself has sent counts, from the upgrade on. Accepting, declining, withdrawing, calling off and confirming are never limited.
- A clock that's set back over midnight can revive an offer, and a photo that's sent straight to the server keeps its metadata. The owner has accepted both.
