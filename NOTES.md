# Notes

## Open questions
The brief leaves these open. Each says what the app does today.

- **May buyers see the flight date and the daily rental?** Yes, since they're part of the listing, and they show a buyer what waiting is worth. They also say when a home will be empty, so visitors have to sign in to see any car.
- **Which days are rented?** The day of the handover is, and the day of the flight isn't. A handover on the 10th with a flight on the 25th costs 15 days.
- **Must a counteroffer move the date?** No. It may keep the buyer's date and change only the price, or an offer for the last safe day could never be countered. It can't ask for an earlier date.
- **A counteroffer is "equally good" as what?** As that buyer's latest offer. If another buyer's offer is better, the seller is also shown the price that matches it.

## Rules that always hold
### Who may see and do what
- A visitor sees no cars. Anyone may join, and every member can both sell and buy.
- A member sees the cars on the board, their own cars, and the cars that they've made an offer on.
- A negotiation is seen only by its buyer and the car's seller. Nobody else can tell that it exists, not even staff.
- Only its seller can change a listing. Staff can take one down, and can do nothing else to it.
- Nobody acts or writes in someone else's name, and nobody bids on their own car.

### Money
- An offer's value is its price, less the daily rental for every day between the handover and the flight.
- The seller's offers are ranked by that value.
- The price that's shown as equally good leaves the seller exactly as much as the offer would.

### Dates
- The last safe day is never after the flight.
- A handover after the last safe day, or on a day that has passed, can't be offered, countered or accepted.

### Deals
- Only the newest offer or counteroffer can be accepted, only by the other person, and only on its own terms.
- A car is promised to one buyer at a time, and its listing can't change while it is.
- Nobody is held to an offer that they made before the car was changed, taken off the board or promised to someone else.
- What has been offered or said is never rewritten.
