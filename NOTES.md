# Notes

## Open questions
None.

## Rules that must always hold

### Who may see and do what
| Who | May see | May do |
|-|-|-|
| A visitor | Nothing | Sign in, or create an account |
| Someone who is waiting | Their own name | Change their name and password |
| A member | Teams, coaches and matches | Start a household, or accept an invitation to one |
| A parent, who is a member with a household | Their household and its week, and who offers or asks for seats to its matches | Change their household, set its drivers for a day, say that it's away, offer seats, and make plans and take or ask for seats for their own children |
| A team's coach | The same as any member | Post, change and cancel its matches |
| Staff | Everyone's name and email address | Let people in, invite and disable them, manage teams and coaches, and act as any team's coach |
| An admin | The same as staff | The same as staff, and give roles |

- Nobody sees anything of the club until staff have let them in.
- Only a household's parents, and whoever they give a calendar link to, see its week. Only they change it, its children or its days, or make its plans. Being staff makes no difference.
- Another family learns my child's name only if it's driving my child.
- Another family sees my phone number only if one of us is driving the other's child.
- A ride shows no phone number, and no other family's child's name, once its match has been over for 12 hours.
- No other family is shown my children's plans, how many drivers I have on any day, or which other match overbooks my offer.
- Nobody gets into a household without an invitation from one of its parents.

### Clashes
- A clash is shown exactly when my household's overlapping trips outnumber that day's drivers.
- A trip lasts from the match's start minus the travel time until its end plus the travel time.
- A match is one trip, however many of my children play in it. It's no trip if it's canceled, or if each of them has a ride or a plan.
- A match that I've offered seats to is always a trip, since others count on it.

### Rides
- A suggested ride always goes to the same match, in another family's car that has a seat left.
- A car never has more passengers than seats. When two families take the last seat at once, only one gets it.
- A child has at most one seat to a match, and only to a match of their own team.
- Only a child's own parents take a seat for them.
- Nobody offers or takes a seat to a match that's canceled, or once it's time to leave for it.
- Until the match is over, my child never loses a seat through someone else without my household being told.
- Nobody outside our household ends our request for a seat without our being told.
- My child's meeting place never changes without my household being told.
- An offer is overbooked if, at some moment of its trip, its household's offers need more drivers than it has on that day. Only trips with an offer count.
- Nothing that my household does makes one of its offers overbooked before that match is over. A change to a match is a coach's, even if the coach is one of its parents.
- An overbooked car is never suggested, and gets no new passenger.

### Plans
- A child never has both a plan and a seat for one match.
- A plan only gives back the seat that I was asked about.
- Short of deleting the match, nobody else ends my child's plan without my household being told.

### Being away
- Saying that we're away happens whole or not at all.
- It changes no other day's drivers, and no plan for another day's match.
- No other family is told that we're away.

### Notices
- When my child loses a seat through someone else, the notice is there until we dismiss it, get another seat, remove the child or the household, or the match has been over for 12 hours.
- No notice stays to say where to meet a car that we've left, unless it was already out of date when this rule came in.
- No notice shows once its match has been over for 12 hours.

### Matches
- Only a team's coaches and the club's staff change its matches.
- A match that's over isn't changed.

## Other rules

### Dates and matches
- All dates and times are Dutch ones, wherever the reader is. A week runs from Monday to Sunday.
- A match starts and ends on one day, at most a year ahead, and a team can't play two at once. A match has to be canceled before it can be deleted.
- A team can't be removed while it has matches or players.

### Households
- A person is in one household. Its invitation link works once, for a week, and ends when any of its parents is removed or disabled.
- Any parent can remove another. The last one can't leave, but can delete the household with its children and rides.
- A household lists up to 12 children, each in up to 4 teams, and from 0 to 9 drivers.
- Each parent can have a calendar link, which shows the household's matches from four weeks ago on to anyone who has it. It has no phone numbers or other families' children. It ends when it's turned off, or its parent leaves the household or is disabled.

### Drivers and clashes
- A parent can set 0 to 9 drivers for a date from today to the same date next year, or put such a date back to usual. The number holds from midnight to midnight, so a trip across midnight meets both days' numbers. A set day keeps its number when the usual one changes, and the week shows it even if it has no match.
- A driver who gets home at 11:00 can leave again at 11:00.
- Two matches at one place are two trips. A clash says so when all of its matches are at one place.
- A shortage is one clash, however many days it lasts, and the week of each of its matches shows all of it. It gives the drivers needed and available at the moment when most are missing, the earliest if several tie.

### Offers and seats
- A household can offer 1 to 8 seats to a match of one of its children's teams, unless that offer would be overbooked. Adding seats to an offer takes the same. The refusal names the other offers that are under way while drivers are short.
- A household can't both offer seats and take one to the same match, or offer fewer seats than are taken.
- An offer ends, with its rides, when it's withdrawn, when its match is canceled or moved to another day, when its household is deleted, or when none of that household's parents can sign in any more. It never comes back by itself. It outlasts a move within the day, and the driver's own child leaving the team.
- A seat is given back when a parent says so, or when the child gets a plan, leaves that team or is removed.
- An offer can be withdrawn, and a seat given back, until the match is over.

### Overbooked offers
- A household can't have fewer drivers if that would leave an offer overbooked whose match isn't over, even one that already was. Lowering the usual number is refused for any such offer, even on a set day. Giving one day fewer, also by putting it back to usual, is refused for those whose trip is partly or wholly on that day. The refusal names each match, and says to withdraw first.
- An offer that's overbooked, as by a coach's change, stands. Its passengers keep their seats and count as having a ride, and its seats are suggested again once it's no longer overbooked.
- Until its match is over, the driver and each passenger's household are warned in that match's week, at the top and beside the ride. Passengers read that the driver may be unable to drive, and to check with them. The warning is in no other week, and in no calendar link.

### Requests for a seat
- A household can ask its team for a seat if one of its children needs one. Teammates see its name and how many seats it needs.
- A request ends when the household stops asking, drives itself or is deleted, or when no child needs a seat any more, because each has a seat or a plan, has left the team or is removed. It also ends when the match is canceled or moved to another day, even after it's time to leave. One that has ended never comes back.

### Plans
- A parent can mark a child "Not playing" or "Own way" for a match of their team, switch between those, or clear the plan. Each is refused if the match is canceled, is over, or has changed since they saw it.
- A child with a plan needs no driver and no seat, so clashes, suggested rides and requests leave them out, and taking a seat for them is refused. The match stays in the week and the calendar link, and both give the plan. Their household can still offer seats to it.
- The page asks before a plan gives back a seat, so a plan is refused if the child has a seat with any household but the one that it asked about. It's accepted if the child has no seat by then, or is back with that household after a new offer. The driver isn't told why the seat is free, and clearing the plan doesn't bring it back.
- Moving a match to another day ends both kinds of plan, and any change to the words of its place ends "Own way". A plan also ends, with no notice, when the child leaves the team or is removed, or the match is deleted. It outlasts a cancellation.

### Being away
- A parent can say "We're away" of any date whose drivers can be set, even one with no match, and can say it again. It gives that day 0 drivers, and marks each of the household's children "Not playing" for each of their matches on that date, in place of "Own way" too. Matches that are canceled or over are skipped, and keep any plan.
- The page first lists those children and matches, even if they're marked already, and each seat that's given back. Confirming is refused if any of those has changed, which includes a match that has ended meanwhile, or a seat that's now in another car. A new plan, meeting place or number of drivers doesn't stop it.
- It's refused whenever giving that day 0 drivers would be, so a household has to withdraw its offers first. A day that has 0 already is never refused for an offer.
- It leaves only ordinary plans and an ordinary set day, and has no undo of its own. A match that's later posted, moved to that day or put back on gets no plan from it. Nor does another day's match whose trip reaches into that day.

### Notices
A household has at most one notice on each topic of a match, so a new one replaces the last, even if that's unread.

| Topic | It's sent when | It goes early when |
|-|-|-|
| The match | Its time, place or travel time changes, or it's canceled or put back on | |
| Our offer | It ends before the match is over, and we didn't withdraw it | We offer again |
| Our request | The match is canceled or moved to another day | We ask again |
| Each child's ride | They lose it through someone else, before the match is over | They get another seat, or are removed |
| Each child's plan | A coach's change ends it | They get a new plan, or are removed |
| Each car's meeting place | It changes while we have a child in that car | We have no child in that car, for whatever reason |
| Each other family | They offer seats while we're asking, or take or give back a seat in our car before the match is over | That offer ends, for whatever reason. A match that's merely over ends no offer |

- Any notice goes when a parent dismisses it, or 12 hours after its match ends as it's now scheduled, and it links to the week that the match is now in. A deleted match counts with the times that it last had. A move changes neither a notice's words nor its place in the list, doesn't stop it from being dismissed, and brings no dismissed notice back.
- A notice that a match has changed or is back on gives its date, times, place and travel time. One that it's canceled gives only the date that it then had, even if it replaces an unread notice of a move.
- A notice that an offer, a request, a ride or a plan has ended says why. One of a seat says how many that family then has in the car, or that it has none. One of a meeting place gives the driver's family name, and the new text or that there's none.
- If a match is canceled or moved to another day once it's time to leave, by its times before that change, each passenger's notice names the driver's family. It says that the child may already be with them, and to agree on the way home. A driver with passengers reads which families had seats, and that any children they took still need to get home.
- The app puts no phone number in a notice, and no other family's child's name.

### The page
- The row of days and the timeline strike out each child who's "Not playing". They strike out the match too if none of its children plays and the household doesn't drive to it. On a phone the row of days has no names, so an icon marks a match that a child misses.
- A child has one of six colors, by their place in the household's list, so the seventh has the first's. A match has the color of its first child who does play.
- Text in "Plays in" or "Coaches" that's neither picked from the list nor erased stops the Save, even if it's a whole name. The dialog keeps what was entered, and says to pick or clear it. Spaces alone don't count as text.

### Data from older releases
- The first release kept no times of a match that it deleted, so its notices get those from the household's notice of the cancellation. If that was dismissed before the upgrade, each keeps the times that it was written with.
- A notice whose car had already gone, or been left, when notices began to go with their car stays for its usual time. One of a meeting place still goes if the household takes a seat in that car again.
- An older release only hid a request when its last child left. Such a request shows again if a brother or sister loses their seat to that match, until it ends as any other does.
