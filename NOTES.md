# Notes

## Open questions
None.

## Rules that must always hold

### Who may see and do what
| Who | May see | May do |
|-|-|-|
| A visitor | Nothing | Sign in, or create an account |
| Someone who is waiting | Their own name | Change their name and password |
| A member | Teams, coaches and matches | Start a household, or accept an invitation to one |
| A parent, who is a member with a household | Their household and its week, and who offers or asks for seats to its matches | Change their household, set its drivers for a day, say that it's away, offer seats, and make plans and take or ask for seats for their own children |
| A team's coach | The same as any member | Post, change and cancel its matches |
| Staff | Everyone's name and email address | Let people in, invite and disable them, manage teams and coaches, and act as any team's coach |
| An admin | The same as staff | The same as staff, and give roles |

- Nobody sees anything of the club until staff have let them in.
- Only a household's parents, and whoever they give a calendar link to, see its week. Only they change it, its children or its days, or make its plans. Being staff makes no difference.
- Another family learns my child's name only if it's driving my child.
- Another family sees my phone number only if one of us is driving the other's child.
- A ride shows no phone number, and no other family's child's name, once its match has been over for 12 hours.
- No other family is shown my children's plans, how many drivers I have on any day, or which other match overbooks my offer.
- Nobody gets into a household without an invitation from one of its parents.

### Clashes
- A clash is shown exactly when my household's overlapping trips outnumber that day's drivers.
- A trip lasts from the match's start minus the travel time until its end plus the travel time.
- A match is one trip, however many of my children play in it. It's no trip if it's canceled, or if each of them has a ride or a plan.
- A match that I've offered seats to is always a trip, since others count on it.

### Rides
- A suggested ride always goes to the same match, in another family's car that has a seat left.
- A car never has more passengers than seats. When two families take the last seat at once, only one gets it.
- A child has at most one seat to a match, and only to a match of their own team.
- Only a child's own parents take a seat for them.
- Nobody offers or takes a seat to a match that's canceled, or once it's time to leave for it.
- Until the match is over, my child never loses a seat through someone else without my household being told.
- Nobody outside our household ends our request for a seat without our being told.
- My child's meeting place never changes without my household being told.
- An offer is overbooked if, at some moment of its trip, its household's offers need more drivers than it has on that day. Only trips with an offer count.
- Nothing that my household does makes one of its offers overbooked before that match is over. A change to a match is a coach's, even if the coach is one of its parents.
- An overbooked car is never suggested, and gets no new passenger.

### Plans
- A child never has both a plan and a seat for one match.
- A plan only gives back the seat that I was asked about.
- Short of deleting the match, nobody else ends my child's plan without my household being told.

### Being away
- Saying that we're away happens whole or not at all.
- It changes no other day's drivers, and no plan for another day's match.
- No other family is told that we're away.

### Notices
- When my child loses a seat through someone else, the notice is there until we dismiss it, get another seat, remove the child or the household, or the match has been over for 12 hours.
- No notice stays to say where to meet a car that we've left, unless it was already out of date when this rule came in.
- No notice shows once its match has been over for 12 hours.

### Matches
- Only a team's coaches and the club's staff change its matches.
- A match that's over isn't changed.

## Other rules
- All dates and times are Dutch ones, wherever the reader is. A week runs from Monday to Sunday.
- A driver who gets home at 11:00 can leave again at 11:00.
- Two matches at one place are two trips. A clash says so when all of its matches are at one place.
- A shortage that goes on over midnight is one clash. It gives the drivers needed and available at the moment when most are missing, the earliest if several tie.
- A parent can set 0 to 9 drivers for a date from today to the same date next year, or put such a date back to usual. The number holds from midnight to midnight, so a trip across midnight meets both days' numbers. A set day keeps its number when the usual one changes, and the week shows it even if it has no match.
- A parent can mark a child "Not playing" or "Own way" for a match of their team, switch between those, or clear the plan. Each is refused if the match is canceled, is over, or has changed since they saw it.
- A child with a plan needs no driver and no seat, so clashes, suggested rides and requests leave them out, and taking a seat for them is refused. The match stays in the week and the calendar link, and both give the plan. Their household can still offer seats to it.
- Making a plan gives back the child's seat. The page asks first, so a plan is refused if the child has a seat with any household but the one that it asked about. It's accepted if the child has no seat by then, or is back with that household after a new offer. The driver is told as usual, but not why. Clearing a plan brings back neither the seat nor an ended request.
- Moving a match to another day ends both kinds of plan, and any change to the words of its place ends "Own way". Other changes keep plans, and so does canceling.
- The notice of an ended plan gives the child, the match and the plan. It never replaces the notice of a lost ride, and goes if a new plan is made for that child and match.
- A plan ends with no notice when the child leaves the team or is removed, or the match is deleted.
- A parent can say "We're away" of any date whose drivers can be set, even one with no match, and can say it again. It gives that day 0 drivers, and marks each of the household's children "Not playing" for each of their matches on that date, in place of "Own way" too. Matches that are canceled or over are skipped, and keep any plan.
- The page first lists those children and matches, even if they're marked already, and each seat that's given back. Confirming is refused if any of those has changed, which includes a match that has ended meanwhile, or a seat that's now in another car. A new plan, meeting place or number of drivers doesn't stop it.
- Being away is refused whenever giving that day 0 drivers would be, so a household has to withdraw its offers first. It never withdraws one itself. A day that has 0 already is never refused for an offer.
- Being away leaves only ordinary plans and an ordinary set day, and has no undo of its own. A match that's later posted, moved to that day or put back on gets no plan from it. Nor does another day's match whose trip reaches into that day.
- The row of days and the timeline strike out each child who's "Not playing". They strike out the match too if none of its children plays and the household doesn't drive to it. A match has the color of its first child who does play. On a phone the row of days has no names, so an icon marks a match that a child misses.
- A match starts and ends on one day, at most a year ahead, and a team can't play two at once. A match has to be canceled before it can be deleted.
- A team can't be removed while it has matches or players.
- A person is in one household. Its invitation link works once, for a week, and ends when any of its parents is removed or disabled.
- Any parent can remove another. The last one can't leave, but can delete the household with its children and rides.
- A household lists up to 12 children, each in up to 4 teams, and from 0 to 9 drivers.
- Text in "Plays in" or "Coaches" that's neither picked from the list nor erased stops the Save, even if it's a whole name. The dialog keeps what was entered, and says to pick or clear it. Spaces alone don't count as text.
- Parents are trusted to list their own children's teams. Nobody checks that a child really is in one, so any member can get a driver's phone number by taking a seat.
- A clash is shown in the week of each of its matches, so one that spans Sunday night is in both weeks. Each shows all of it, however many days it lasts.
- A household can offer 1 to 8 seats to a match of one of its children's teams, unless that offer would be overbooked. Adding seats to an offer takes the same. The refusal names the other offers that are under way while drivers are short. It can't both offer seats and take one to the same match.
- Lowering a household's usual drivers is refused if that would leave an offer overbooked whose match isn't over, even one that already was, or that's on a set day, where the usual number makes no difference. So is giving a day fewer, also by putting it back to usual, if that offer's trip is partly or wholly on that day. The refusal names each such match, and says to withdraw first.
- A coach's change can overbook an offer, and an earlier release may have saved one. Such an offer stands, and its passengers keep their seats and count as having a ride. Its seats are suggested again once it's no longer overbooked.
- While an offer is overbooked and its match isn't over, the driver and each passenger's household are warned in that match's week, at the top and beside the ride. Passengers read that the driver may be unable to drive, and to check with them. It sends no notice, shows in no other week, and isn't in a passenger's calendar link.
- A driver can't offer fewer seats than are taken, but can withdraw the whole offer until the match is over. A seat can be given back until then too.
- Moving a match to another day ends its rides, and the families are told. A move within the day keeps them.
- Canceling a match ends its rides, and putting it back on doesn't bring them back.
- If a match is canceled or moved to another day once it's time to leave, by its times before that change, each passenger's notice names the driver's family. It says that the child may already be with them, and to agree on the way home. A driver with passengers reads which families had seats, and that any children they took still need to get home. A ride that ends so late for any other reason gets the usual words.
- The app puts no phone number in a notice, and no other family's child's name.
- A lost seat is only told before the match is over. If a driver deletes their household after that, its rides go with no notice, so a past week may show a clash that never was.
- A child who leaves a team loses their seats to its matches. Their household's own offers stand until it withdraws them.
- When none of a household's parents can sign in any more, its offers are withdrawn, and it gets a notice of each in case they're enabled again. It keeps its seats and its requests.
- A household gets a notice when a match's time, place or travel time changes, when it's canceled or put back on, when a child or an offer loses a ride, and when a seat in its car is taken or given back. Notices are in the app only.
- A notice replaces an earlier one about the same match and subject, even if that's unread. The subjects are the match itself, the household's offer, its request, each child's ride, each child's plan, each other family, and each car's meeting place.
- A notice that a match has changed or is back on gives its date, times, place and travel time. One of a seat that's taken or given back says how many seats that family then has in the car, or that it has none. Notices from an earlier release keep their words.
- A notice that a match is canceled gives only the date that it then had, even if it replaces an unread notice of a move.
- A seat can be taken from a page that still shows an earlier meeting place. The family then sees the new place beside the ride, and gets no notice of it.
- When a driver changes "Where to meet", each household with a child in that car gets one notice, with the driver's family name, the match, and the new text or that there's none. It goes for good once the household has no child in that car, for whatever reason.
- The notices that an offer was made, or that a seat in it was taken or given back, go for good once that offer ends, for whatever reason. A match that's merely over ends no offer, so they then stay for the usual 12 hours.
- A notice that an earlier release saved goes by the same rules, unless it was already out of date at the upgrade. Such a meeting place's notice still goes if the household takes a seat in that car again.
- Every notice goes 12 hours after its match ends as it's now scheduled, and links to the week that the match is now in. A move changes neither its words nor its place in the list, doesn't stop it from being dismissed, and brings no dismissed notice back.
- For its notices, a deleted match counts with the times that it last had. The first release didn't keep those, so for a match that it deleted, they come from the household's notice of the cancellation. If that was dismissed before the upgrade, each notice keeps the times that it was written with.
- A household can ask its team for a seat. Teammates see its name and how many seats it needs, until it has them, drives itself or stops asking. A request also ends when the last child who needed a seat gets a plan, leaves the team or is removed, and one that has ended never comes back. The household is told of each new offer.
- Canceling a match or moving it to another day ends its requests, even after it's time to leave. Each household that had one gets a notice that says so, and why, beside its other notices. That also goes if it asks again for that match.
- A request that an earlier release only hid, when its child left, isn't cleaned up. It shows again if a brother or sister loses their seat to that match, until the family stops asking. If a coach ends it, the family is told as of any other.
- Each parent can have a calendar link, which shows the household's matches from four weeks ago on to anyone who has it. It has no phone numbers or other families' children. It ends when it's turned off, or its parent leaves the household or is disabled.
