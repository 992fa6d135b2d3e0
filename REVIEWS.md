# Reviews

## 9 January 2027, a second look
**One bug found.** This review looked where the one below didn't. Its examples start from the club in TICKET.md's cases.

### The bug: a plan gives back a seat that the parent wasn't asked about
**Input.** The Vries family has two parents, and Noor has a seat with the Bakkers. The Jansens offer one seat to Laren too.
1. One parent presses "Plan for Noor" and "Own way". The page asks: "That gives back Noor's seat with the Bakker family."
2. Before they answer, the Bakkers withdraw, and the other parent takes the Jansens' seat for Noor.
3. The first parent presses "Give it back".

**The right answer** is a refusal, with Noor still in the Jansens' car. NOTES.md says that "a plan is refused if the child has a seat that the page didn't show". "We're away" does refuse in the same situation, and "Give back" also leaves the new seat alone.

**What the program did.** It saved the plan and gave back the Jansens' seat, while the question still named the Bakkers. The parent got no warning, and another family could then take that seat. This was seen in Chromium on the built server, and in scenes. It also happens from a page that was offline during step 2, and so never showed the Jansens' seat at all.

README.md calls it proved that a plan is accepted "exactly when the rules in NOTES.md allow it", which isn't so in this case.

### What was tried
- **An upgrade.** The first release saved 1,200 random steps by eight families, and today's build showed the same matches, rides and notices. Another 5,000 steps gave no server error, and 200 samples of the clashes and calendar links agreed with a separate count. The first release then refused the newer data, and left it whole.
- **The data folder.** Files cut short, removed or with a flipped bit, a folder reached by a link or missing, and two servers on one folder. It either started with its data, or refused and said why.
- **A whole club.** With 600 households, 100 teams and 3,000 matches, all 600 week pages came in half a second. All of 1,200 further invitations were mailed.
- **Accounts.** Joining by a household's link or after being invited, an expired invitation, and two people on one browser. Admins disabled or demoted each other at once, parents removed each other at once, and a driver offered seats while being disabled. Calls from another site were refused.
- **The page.** Slow double clicks, two people in one form, abandoned edits, a sleeping tab, an outage, and a parent or team removed under an open page. Household, People and Teams on a phone, in dark mode and another time zone. A child's name of 60 letters runs off a phone's screen.

### For the owner to decide
Each of these was seen, and could hurt a family, but may be what you want. The worst come first, and none is in the list below.
1. **A team that's typed but not picked is dropped without a word.** A parent types "MO12-1" in "Plays in", and presses Save without choosing it from the list. The dialog closes, and the child isn't in that team, so its matches and clashes never show. The only sign is the child's row on that page.
2. **Canceling a match that has begun ends the ride home.** Laren is called off at 10:20, with Noor there in the Bakkers' care. Her parents read that she "no longer has a ride". Their page no longer says who took her, and both families lose each other's phone number.
3. **A child can be booked in two places at once.** Tess is in MO12-1 and JO10-2, and gets a seat to both Laren and Gooi. Both drivers expect her, and her week says "No clashes". It says so too if her family has two drivers and no seats.
4. **"Disable" ends a household's offers without asking.** An admin picks it for the Bakkers' only parent by mistake, and enables them again at once. Noor's seat is gone, and her parents read that "the driver has left the club".
5. **A family that has asked for a seat isn't told when one comes free.** Only a new offer sends a notice, and not a seat that's given back or added to a full car.
6. **A new match sends no notice,** even if it's tomorrow.
7. **Two numbers in "Phone" are dialed as one.** A household has one such field for both parents. It accepts "0612345678 - 0687654321", whose link calls 06123456780687654321.
8. **A new season rewrites the last.** Once Noor changes teams, her past weeks show the new team's matches, with clashes that never were, and her past rides go. A team that has played a match can never be removed.

## 9 January 2027, after "We're away"
**No bug found.**

### What was tried
- **The built server.** Eight families took the last seat at once, for 30 matches, and one got it each time. Weeks and notices were the same after `kill -9`. With 12 children, 48 teams and 2,400 matches, a week took 4 ms and the calendar link 0.13 s. Odd names were escaped in the calendar, and the log had no link's code.
- **Outsiders.** Someone who is waiting, another family and an admin each tried to read or change what isn't theirs. Staff tried to invite an invited admin again, as a member. All were refused.
- **Dates.** The years 0 and 9999, both changes of the clocks, a page left open over Sunday midnight, and "We're away" during a match and just after it.
- **The page.** "We're away" on a phone, offline, with lost replies and with a double click. Dialogs left open while a coach or the other parent changed things. Bad numbers and addresses, a schedule of 70 matches, and 700 random steps.

### For the owner to decide
Each of these was seen, and could hurt a family, but may be what you want. The worst come first. They start from the club in TICKET.md's cases.

NOTES.md doesn't mention these:
1. **A request for a seat ends without a word.** The Jansens ask for a seat to Gooi. The coach moves it to Sunday, or cancels it and puts it back on. They're told of the match, but not that their request has ended, and get no notice when the Bakkers then offer seats. NOTES.md's list of the ways that a request ends has neither of these.
2. **A notice outlasts the car that it's about.** The coach cancels Laren and puts it back on, and the Bakkers offer seats again. Their week still says "The Vries family now has 1 seat in your car", above "0 of 2 seats taken". It's the same if they withdraw and offer again. "The Bakker family has offered seats" also stays after they've withdrawn.
3. **A calendar link survives a new password, and the removal of the other parent.** Whoever has copied it can still see where the children play, until it's turned off.
4. **Taking a child out of a team gives back their seats with no warning.** Removing the child, making a plan and "We're away" all say so first.

README.md or NOTES.md already describes these:

5. **Any member can pose as a teammate's parent,** by listing a made-up child. Taking a seat gave them the driver's phone number. They can also offer seats, and then got the name and phone number of the child who took one.
6. **A passenger isn't sent word that their ride is at risk.** The coach moves Gooi over Laren, and the Bakkers have offered seats to both. The Vries family gets no notice and no clash, and its calendar still says "Noor rides with the Bakker family". Only that week's page warns them.
7. **A move within the day keeps the meeting place.** Laren moves to 08:00, and Noor's ride still says "Clubhouse at 09:15". The families are told of the move, but the driver isn't asked to check it.
8. **Some news sends no notice.** A coach's new note ("Meet at 08:00") or new opponent sends none. Nor does a meeting place that changes just as a family takes its seat.
9. **A cancellation hides an unread move.** Gooi moves to Sunday and is then canceled. The Jansens, who knew it as Saturday's match, read only that the match "on Sunday 7 March has been canceled".
10. **A disabled household keeps its seats.** The Bakkers still count on Noor, aren't told, and nobody in her family can sign in to give the seat back.
11. **A clash that never was.** Saying "We're away" at 11:30 turns Laren, which is over, into a clash, and the calendar says "Short of a driver!" of it. A passenger can get one too, with no notice, if their driver deletes the household between the final whistle and getting home.
12. **"We're away" is refused while the family has offered seats.** That's the open question in NOTES.md. The refusal names the offer to withdraw.
