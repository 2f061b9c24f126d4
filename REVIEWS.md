# Reviews

## 2027-01-08, at da7773d
Two small bugs, both on the page. I found none in the money, the ranking, deals or privacy.

### What I tried
- **On the built server:** strangers, staff and visitors changing a departure; dates and rentals at and past their limits; a repeated call across a kill; 20 races of two acceptances and a new flight, and 20 of a final confirmation, a call-off and a new flight; invited, disabled and duplicate accounts. With 550 bidders on one car, the ranking was right and took 37 ms. Their 549 invitations outlasted a dead mail relay and a kill.
- **On the page:** an offer that's replaced behind the Accept dialog, also in a hidden or offline tab; a reload, Back and a lost reply in the middle of a form; prices such as "90,000", "90.000" and "٩٠٠٠٠"; midnight in Dubai with a screen open; 27 offers, sorted and paged; odd addresses; the longest text on a phone; 130 photos added and removed; 400 random steps.
- The random model passed 496 runs. I didn't try data from an earlier release.

### Bugs
1. **Photos that are chosen together are saved out of order, so the board shows the wrong one.**
   - Input: in Chromium, against the built server, press "Add photos" and choose six JPEGs of 4,032 × 3,024 pixels, about 3 MB each. Or choose one of those and then two of 1,280 × 960.
   - Right answer: they keep their order. The form says "The first one is shown on the board".
   - What it did: all 8 tries were out of order, and 7 had another photo first. The six came out as 1 2 3 5 4 6, as 3 2 1 4 5 6, and twice as 2 3 1 4 5 6. Of the three, the first always came last. A seller can only put that right by removing photos, which lapses any offers.
2. **The call-off dialog says "The car goes back on sale" when it won't.**
   - Input: Ann's last safe day is 25 March, and her deal with Bilal is for the 20th. On the 26th she presses "Call off the deal". Or staff disable her, and Bilal presses it.
   - Right answer: the dialog says that the car stays off the board, as it does after a takedown. NOTES.md keeps a car off the board after its last safe day, and while its seller is disabled.
   - What it did: both were told "The car goes back on sale." Once Ann had agreed, her screen said "The car is no longer on the board."

### For the owner to decide
I saw each of these. None breaks a written rule, but each could hurt someone. The first two are the open questions in NOTES.md.
1. **A deal can end up after the seller's flight, and nobody is warned.** With a deal for the 20th, Ann moves her flight to the 12th and her last safe day to the 10th. Bilal isn't mailed, and his screen still says "Agreed". Her list of sales rises from 90,800 to 92,000. On the 10th he can't confirm a handover, and on the 20th both can. SPEC.md says that handovers after the last safe day are refused. Should the change be refused, or both be warned?
2. **A buyer can be held to a backup that they were told can't be accepted.** Ann moves her last safe day to the 23rd, so Chen's backup for the 25th is too late. Bilal calls off, and Dina is mailed but Chen isn't. His screen says "it can't be accepted", with no hint that it may stand again. Ann moves the day back, which mails nobody, and accepts it.
3. **A buyer who offers again after a decline isn't told that the car has changed.** Ann declines Bo's offer, and then changes the description to "Flood damage." His negotiation says only "ann ended this negotiation", and doesn't show the description. He offers again from there, and she accepts. Without the decline, he's told that the details changed.
4. **After the last safe day, a seller can't move their flight without going back on the board,** if backups were on. A new flight alone is refused, since the last safe day has passed, and there's no "Stop taking backups" until they've moved that day too.
5. **Staff can't take down a promised car whose backups are off, or open a disabled seller's car.** They have to watch for it to return to the board, where it takes offers until they act.
6. **A transparent background turns black** when the page shrinks a PNG, so a dark car that's been cut out can hardly be seen.

The two gaps that the owner has accepted are still there. A clock that's set back over midnight revives an offer, and a photo that's sent straight to the server keeps its metadata.

### What README.md called proved
I planted two slips in a copy, and every proof still passed. In one, "Take off the board" did nothing. In the other, a takedown changed a number that bidders are sent, so they could tell why backups had ended. README.md no longer calls those parts proved.
