# Reviews

## 2027-01-08, at da7773d
Two small bugs, both on the page. I found none in the money, the ranking, deals or privacy.

### What I tried
- **On the built server:** strangers, staff and visitors changing a departure; dates and rentals at and past their limits; a repeated call across a kill; 20 races of two acceptances and a new flight, and 20 of a final confirmation, a call-off and a new flight; invited, disabled and duplicate accounts. With 550 bidders on one car, the ranking was right and took 37 ms. Their 549 invitations outlasted a dead mail relay and a kill.
- **On the page:** an offer that's replaced behind the Accept dialog, also in a hidden or offline tab; a reload, Back and a lost reply in the middle of a form; prices such as "90,000", "90.000" and "٩٠٠٠٠"; midnight in Dubai with a screen open; 27 offers, sorted and paged; odd addresses; the longest text on a phone; 130 photos added and removed; 400 random steps.
- The random model passed 496 runs. I didn't try data from an earlier release.

### Bugs
1. **Photos that are chosen together are saved out of order, so the board shows the wrong one.**
   - Input: in Chromium, against the built server, press "Add photos" and choose six JPEGs of 4,032 × 3,024 pixels, about 3 MB each. Or choose one of those and then two of 1,280 × 960.
   - Right answer: they keep their order. The form says "The first one is shown on the board".
   - What it did: all 8 tries were out of order, and 7 had another photo first. The six came out as 1 2 3 5 4 6, as 3 2 1 4 5 6, and twice as 2 3 1 4 5 6. Of the three, the first always came last. A seller can only put that right by removing photos, which lapses any offers.
2. **The call-off dialog says "The car goes back on sale" when it won't.**
   - Input: Ann's last safe day is 25 March, and her deal with Bilal is for the 20th. On the 26th she presses "Call off the deal". Or staff disable her, and Bilal presses it.
   - Right answer: the dialog says that the car stays off the board, as it does after a takedown. NOTES.md keeps a car off the board after its last safe day, and while its seller is disabled.
   - What it did: both were told "The car goes back on sale." Once Ann had agreed, her screen said "The car is no longer on the board."

### For the owner to decide
I saw each of these. None breaks a written rule, but each could hurt someone. The first two are the open questions in NOTES.md.
1. **A deal can end up after the seller's flight, and nobody is warned.** With a deal for the 20th, Ann moves her flight to the 12th and her last safe day to the 10th. Bilal isn't mailed, and his screen still says "Agreed". Her list of sales rises from 90,800 to 92,000. On the 10th he can't confirm a handover, and on the 20th both can. SPEC.md says that handovers after the last safe day are refused. Should the change be refused, or both be warned?
2. **A buyer can be held to a backup that they were told can't be accepted.** Ann moves her last safe day to the 23rd, so Chen's backup for the 25th is too late. Bilal calls off, and Dina is mailed but Chen isn't. His screen says "it can't be accepted", with no hint that it may stand again. Ann moves the day back, which mails nobody, and accepts it.
3. **A buyer who offers again after a decline isn't told that the car has changed.** Ann declines Bo's offer, and then changes the description to "Flood damage." His negotiation says only "ann ended this negotiation", and doesn't show the description. He offers again from there, and she accepts. Without the decline, he's told that the details changed.
4. **After the last safe day, a seller can't move their flight without going back on the board,** if backups were on. A new flight alone is refused, since the last safe day has passed, and there's no "Stop taking backups" until they've moved that day too.
5. **Staff can't take down a promised car whose backups are off, or open a disabled seller's car.** They have to watch for it to return to the board, where it takes offers until they act.
6. **A transparent background turns black** when the page shrinks a PNG, so a dark car that's been cut out can hardly be seen.

The two gaps that the owner has accepted are still there. A clock that's set back over midnight revives an offer, and a photo that's sent straight to the server keeps its metadata.

### What README.md called proved
I planted two slips in a copy, and every proof still passed. In one, "Take off the board" did nothing. In the other, a takedown changed a number that bidders are sent, so they could tell why backups had ended. README.md no longer calls those parts proved.

## 2027-01-08, a second look, at 68e7a25
Three more bugs, all on the page. The first two can bind someone to a price that they didn't choose. I found none in the server. The code hasn't changed since the review above, so its two bugs are still open.

### What I tried
- **Upgrades:** data from three earlier releases (fa95906, 146ce37 and cda8b12), each straight to this one, and the oldest also by way of the other two. It had eleven cars with offers, deals and disabled accounts, and all came through as NOTES.md says. So did sessions and a queued mail.
- **Accounts:** joining with an invited, disabled or taken address; staff changing an admin's invitation; a reset link after a new password; Back after signing out; and another person signing in on the same device.
- **Mail:** refused, full and slow mailboxes among good ones, and addresses with accents or a plus sign.
- **Photos:** 140 sent to one car, eight at a time; the 60 MB limit; rotated, cut short and disguised files; and one picture on two cars.
- **On the page:** pressing twice; an answer that crosses one's own save; one listing edited in two tabs; a frozen or restarted server; and Arabic text.
- **Size:** one seller with 25 cars, 2,500 negotiations and 10,000 offers. Their lists took under 20 ms.
- **Not tried:** backing up and restoring, since this machine lacks the tool that `stet deploy` needs.

A scene stops with "more than 1000 requests with no time passing" on some waits of six days or more, if a negotiation's screen is open and online. Chromium made 2 requests while I moved its clock on by ten days, so I don't count it as a bug. I didn't find the cause.

### Bugs
In the first two, Ann flies on 28 March, her last safe day is the 25th, and her rental is AED 150. I saw each in a scene, and in Chromium against the built server with other dates.

1. **Pressing "Send counteroffer" again replaces the seller's counteroffer with one that they never entered.**
   - Input: Bo offers 92,000 for the 5th. Ann enters 99,000 for the 15th, and presses "Send counteroffer". A second later she presses it again, having touched nothing else.
   - Right answer: her counteroffer is still 99,000 for the 15th. A buyer's form keeps the terms that they sent.
   - What it did: the first press also changed her form to 89,000 for the 25th, and the second sent that without asking. Bo accepted, so she kept 88,550 in place of 97,050. On a laptop the button stays under the pointer, and the lines that say she has countered are scrolled out of sight. A true double click is ignored.
2. **A counteroffer that crosses a buyer's message replaces the price that they've typed, with no warning.**
   - Input: Bo has offered 92,000. He types 80,000 as his new price, and first sends a message. While that's on its way, Ann counters with 99,000 for the 25th. He then presses "Send offer". A delay of 150 ms each way was enough, in 5 of 5 tries with that delay or more.
   - Right answer: nothing is sent until he's been told. If her counteroffer comes just after his message, the page says "You had typed: “80000”", and stops his first press.
   - What it did: his form changed to her terms with no notice, and the press offered 99,000 for the 25th, which she could accept at once.
3. **An Arabic message or description is drawn out of order if it has a Latin word in it.**
   - Input: send `أريد Prado وليس Camry`, which is "I want a Prado, and not a Camry", or `أدفع 90000 AED يوم 20`, which is "I'll pay 90000 AED on the 20th". Or describe a car as `السيارة Toyota بحالة ممتازة`.
   - Right answer: each starts at the right, and reads in the order that it was written. This is a board for Dubai, where a make or "AED" in an Arabic sentence is ordinary.
   - What it did: each was laid out from the left. Read from the right, the first says "Camry, and not Prado, I want", and the second says "on the 20th AED I'll pay 90000".

### For the owner to decide
I saw each of these, and none breaks a written rule.
1. **A counteroffer that follows a message isn't mailed.** Ann writes "Let me think", and counters within the hour. Bo's only mail is "You have a message". If he read that before she countered, he doesn't know that it's his turn.
2. **A bidder isn't mailed when the car goes to someone else.** Ann and Bo agree, and Cy, whose offer has just lapsed, gets nothing. He may pass up other cars while he waits.
3. **Anyone can join as "Admin", or under another member's name.** A seller sees only that name on an offer. Staff see only the name on a listing too, so they can't tell which of two namesakes to disable.
4. **A search with a comma finds nothing.** The field suggests "Make, model, area", but "Toyota, Prado" misses a Toyota Prado. "crv" also misses a CR-V, and "landcruiser" a Land Cruiser.
