# Reviews

## 9 January 2027, after "We're away"
**No bug found.**

### What was tried
- **The built server.** Eight families took the last seat at once, for 30 matches, and one got it each time. Weeks and notices were the same after `kill -9`. With 12 children, 48 teams and 2,400 matches, a week took 4 ms and the calendar link 0.13 s. Odd names were escaped in the calendar, and the log had no link's code.
- **Outsiders.** Someone who is waiting, another family and an admin each tried to read or change what isn't theirs. Staff tried to invite an invited admin again, as a member. All were refused.
- **Dates.** The years 0 and 9999, both changes of the clocks, a page left open over Sunday midnight, and "We're away" during a match and just after it.
- **The page.** "We're away" on a phone, offline, with lost replies and with a double click. Dialogs left open while a coach or the other parent changed things. Bad numbers and addresses, a schedule of 70 matches, and 700 random steps.

### For the owner to decide
Each of these was seen, and could hurt a family, but may be what you want. The worst come first. They start from the club in TICKET.md's cases.

NOTES.md doesn't mention these:
1. **A request for a seat ends without a word.** The Jansens ask for a seat to Gooi. The coach moves it to Sunday, or cancels it and puts it back on. They're told of the match, but not that their request has ended, and get no notice when the Bakkers then offer seats. NOTES.md's list of the ways that a request ends has neither of these.
2. **A notice outlasts the car that it's about.** The coach cancels Laren and puts it back on, and the Bakkers offer seats again. Their week still says "The Vries family now has 1 seat in your car", above "0 of 2 seats taken". It's the same if they withdraw and offer again. "The Bakker family has offered seats" also stays after they've withdrawn.
3. **A calendar link survives a new password, and the removal of the other parent.** Whoever has copied it can still see where the children play, until it's turned off.
4. **Taking a child out of a team gives back their seats with no warning.** Removing the child, making a plan and "We're away" all say so first.

README.md or NOTES.md already describes these:

5. **Any member can pose as a teammate's parent,** by listing a made-up child. Taking a seat gave them the driver's phone number. They can also offer seats, and then got the name and phone number of the child who took one.
6. **A passenger isn't sent word that their ride is at risk.** The coach moves Gooi over Laren, and the Bakkers have offered seats to both. The Vries family gets no notice and no clash, and its calendar still says "Noor rides with the Bakker family". Only that week's page warns them.
7. **A move within the day keeps the meeting place.** Laren moves to 08:00, and Noor's ride still says "Clubhouse at 09:15". The families are told of the move, but the driver isn't asked to check it.
8. **Some news sends no notice.** A coach's new note ("Meet at 08:00") or new opponent sends none. Nor does a meeting place that changes just as a family takes its seat.
9. **A cancellation hides an unread move.** Gooi moves to Sunday and is then canceled. The Jansens, who knew it as Saturday's match, read only that the match "on Sunday 7 March has been canceled".
10. **A disabled household keeps its seats.** The Bakkers still count on Noor, aren't told, and nobody in her family can sign in to give the seat back.
11. **A clash that never was.** Saying "We're away" at 11:30 turns Laren, which is over, into a clash, and the calendar says "Short of a driver!" of it. A passenger can get one too, with no notice, if their driver deletes the household between the final whistle and getting home.
12. **"We're away" is refused while the family has offered seats.** That's the open question in NOTES.md. The refusal names the offer to withdraw.
