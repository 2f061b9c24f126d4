# Notes

## Open questions
Each says what the app does today.

- **Should every offer that's open at the upgrade lapse?** None does. The earlier release kept no record of a changed description, a removed photo, or an account that was disabled and then enabled. So an offer that went through one of those before the upgrade still stands, until its day passes. The only cure is to lapse them all, which would cost every honest seller their offers.
- **Should every restart of an ended negotiation be mailed?** Only a counteroffer that follows the seller's decline always is. A new offer or counteroffer within an hour of its sender's own withdrawal or call-off, or of a buyer's own decline, isn't, so the other side's last mail can say that it's over.
- **Should staff be able to open a disabled seller's cars?** They can't, since those are off the board. So they have to take one down before disabling its seller, or after enabling them.

## Rules that always hold
### Who may see and do what
- A visitor sees no cars, since a flight date says when a home will be empty. Anyone may join, and every member can both sell and buy.
- A member sees the cars on the board, their own cars, and the cars that they've made an offer on. That includes each one's flight date and daily rental.
- A negotiation is seen only by its buyer and the car's seller. Nobody else can tell that it exists, not even staff. Once there's a deal, the car leaves the board, and its other bidders, and staff who try to take it down, are told only that it's promised.
- Only its seller can edit a listing. Staff can take one down for good, unless it's promised, and can do nothing else to it.
- Nobody acts or writes in someone else's name, and nobody bids on their own car.

### Money
- An offer's value is its price, less the daily rental for every day between the handover and the flight. The day of the handover is rented and the day of the flight isn't, so the 10th to the 25th costs 15 days.
- The seller's offers are ranked by that value. One that has lapsed or been turned down, or whose handover would be refused, isn't ranked.
- The price that's shown as equally good leaves the seller exactly as much as that buyer's latest offer would.

### Dates
- The last safe day is never after the flight.
- A handover after the last safe day, or on a day that has passed, can't be offered, countered or accepted.

### Deals
- Only the newest offer or counteroffer can be accepted, only by the other person, and only on its own terms.
- A car is promised to one buyer at a time, and its listing and photos can't change while it is.
- Nobody is held to an offer that they made before the car's facts or description were changed, a photo was removed, either account was disabled, or the car was taken off the board or promised to someone else.
- Every deal begins with an acceptance, and is final only once both sides have confirmed the handover, in either order, on or after its day. Until then either side can call it off, even one who has confirmed, and the car goes back on sale. A confirmation never carries over to a later deal.
- A handover that the seller confirmed alone, under an earlier release, stays final.
- What has been offered or said is never rewritten.

### Disabled accounts
- A disabled account's cars are off the board and take no offers, even one whose deal is called off meanwhile.
- Every offer and counteroffer to or from it has lapsed, and nobody can send it a new one, or a message.
- Its deals stay, and the other side can call off one that isn't final.
- The other side of each of its negotiations is told there that it's disabled. Staff learn nothing of those negotiations.
- Enabling it returns its cars as they'd otherwise be, and no offer or counteroffer.

## Other rules
- Dates are Dubai's, and money is in whole dirhams. A flight has to be less than a year away.
- A car leaves the board when its last safe day ends, and comes back if its seller moves that day. Its offers and counteroffers have lapsed by then.
- An offer that's after a new last safe day can't be accepted. It stands again if that day is moved back before the car has left the board, so it can still be withdrawn.
- An offer's value may be negative. Values follow the listing's present flight and rental.
- The ranking goes by each buyer's latest offer, even while the seller's counteroffer to it stands. A tie goes to the earlier handover.
- A counteroffer keeps an offer in the ranking only while the offer could have been accepted without it. Once the offer has lapsed, been declined, or its day has passed or is too late, the negotiation is listed below the ranking, and the counteroffer can still be accepted.
- A counteroffer may keep the buyer's date and change only the price. It can't ask for an earlier date.
- If another buyer's offer is better, a seller who counters is also shown the price that matches it.
- Either side can replace or withdraw their own proposal. That never brings an older one back.
- If the buyer ends a negotiation, only they can restart it. Both can still send messages.
- A car's facts are its make, model, year, kilometers, body, color and specs. Changing those or the description, or removing a photo, lapses every offer and counteroffer, even if it's changed back, and nothing can be sent from a screen that was drawn before. Adding a photo lapses nothing, and nor do the asking price, area or departure. A lapsed offer can be countered or made again.
- Before such a change, or a pause, the seller is told how many offers will lapse, and can back out. A negotiation counts once, if its newest offer or counteroffer is open or is only too late. An edit or a removal is refused if more would lapse than they were told of.
- Both sides see who has still to confirm a handover, and the first confirmation counts as waiting for the other's answer. Someone whose screen didn't yet show it has to press again, since theirs would now be final.
- The other side of a disabled account's deal can still confirm the handover, which is final if that account had confirmed it.
- Each side is mailed a link when the other acts. Someone who acts again within an hour, unanswered, causes no more mail, unless they accept or call off a deal, are the first to confirm its handover, or counter an offer that they've declined.
- A search has up to 100 characters. The page ignores any more that are in its address.
- A photo is a JPEG or a PNG of up to 1,440 pixels each way. The page turns any picture that the browser can read into one.
- An account can list 25 cars, with 6 photos each and 60 MB or 120 photos in all. In one negotiation, each side can send 20 offers and 50 messages a day.
- In any 24 hours an account can send 100 offers and counteroffers, and 300 messages, over all cars together. A refusal names the limit, saves nothing, mails nobody and doesn't count. Only what the account itself has sent counts, from the upgrade on. Accepting, declining, withdrawing, calling off and confirming are never limited.
- A clock that's set back over midnight can revive an offer, and a photo that's sent straight to the server keeps its metadata. The owner has accepted both.
