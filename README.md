# Hockey Week

Hockey Week is a planner for a Dutch field hockey club. Coaches post their teams' matches, and each family gets one week with all of its children's matches in it. When the family has more trips at once than drivers, the week shows that clash first, with teammates' spare seats beside it.

Families can also ask for a seat, say that a child isn't playing or makes their own way, set their drivers for a single day, and say at once that they're all away. They're told when a match or a ride changes, are warned when a driver is promised twice, and can subscribe to their matches in a calendar app. [NOTES.md](NOTES.md) has the rules, and who may see and do what.

## Trying it
You need Stet, and Node 22.15 or later. Run this in the project's folder. Its address and password are only for trying the app on your own machine.

    ADMIN_EMAIL=admin@example.com ADMIN_PASSWORD=orange-shirt-1898 stet run

These steps go from an empty club to a clash, and to the seat that ends it. You'll be the coach and the Jansen family in one window, and the Bakker family in another.

1. Once it says "ready", open http://127.0.0.1:8080, and sign in with that address and password.
2. Under Teams, add the teams MO12-1 and JO10-2.
3. Open each team, press "Post a match", and fill in tomorrow's date and these details.

   | Team | Opponent | Starts | Ends | Place | Minutes of travel |
   |-|-|-|-|-|-|
   | MO12-1 | Laren | 10:00 | 11:15 | Sportpark Laren | 30 |
   | JO10-2 | Gooi | 11:00 | 12:00 | Sportpark Gooi | 30 |

4. Under Household, enter the family name Jansen, leave it at one driver, and continue. Add Eva, who plays in MO12-1, and Daan, who plays in JO10-2. Type each team's name, and then pick it from the list.
5. Open Week, and if today is Sunday, go on to the week after. It shows a clash from 10:30 to 11:45, and says "You need 2 drivers and have 1."
6. Under People, invite Bo at bo@example.com. The terminal prints the mail in place of sending it. Open its link in a private window, choose a password, and sign in there as Bo.
7. As Bo, set up the Bakker household, and add Lot, who plays in MO12-1. In tomorrow's week, press "Offer seats" beside the match, and save the offer.
8. In the Jansens' window, go back to that week, where the Bakkers' two seats have appeared beside the clash. Take one for Eva. The week now says "No clashes" and "Eva rides with the Bakker family".

The club is saved in data/, so delete that folder to start again. In a real club, staff give each team its coaches in the team's settings, and people can also create an account and wait to be let in under People.

## Limits
A club should know these before it relies on the app.

**Trust and privacy**
- Nobody checks that a child really is in a team. So any member can list one, and get a driver's phone number by taking a seat. The driver gets a notice of the seat, but isn't asked first. By offering seats, such a member gets the name and phone number of any child who takes one.
- A calendar link survives a new password, and the removal of the other parent. Whoever has copied it can see where the children play until it's turned off.
- Any admin can demote or disable the other admins.

**Rides**
- A child in two teams can have seats to two matches that overlap. A clash only counts drivers, so nothing warns that a child is expected in two places.
- "Phone" is for one number. Two numbers in it are dialed as one.
- Phone numbers go with the ride: once it ends, neither family sees the other's. That's so even if a match is called off after it's time to leave.
- Taking a child out of a team gives back their seats to its matches, and the page doesn't ask first.
- Disabling a household's last parent ends its offers at once, with no question, and enabling them doesn't bring those back. The household keeps its requests and its seats, which nobody can then give back, and its drivers aren't told.
- A move within the day keeps each car's "Where to meet", even if that names a time, and the driver isn't asked to check it.

**News that sends no notice**

Notices appear in the app, and aren't mailed. None is sent for:
- a new match, even if it's tomorrow, or a match's new opponent or note.
- a seat that's given back or added to a car, even to a family that has asked for one. Only a new offer is announced.
- a ride that becomes overbooked. Only that match's week warns of it.
- a meeting place that changed just before a family took its seat, even if its page still showed the earlier one.

**Past weeks**
- Past weeks follow a child's present teams. Once a child changes teams, those weeks show the new team's matches, with clashes that never were, and lose the child's rides. A team that has played a match can never be removed.
- A match that's over can also turn into a clash that never was. That happens if the family says "We're away" later that day, or if its driver deletes their household, which ends the ride with no notice.

**The page**
- A child's name of 60 letters runs off a phone's screen.

## What's proved
`stet prove` shows these rules for every input. All but the last are about what the server answers and saves. The proofs take the store's library on trust, and rest on the things that are listed first under "What's only tested".

- **Clashes.** A parent's week lists exactly the household's matches that start in it, and exactly the clashes that those are in. A clash is a whole stretch of time in which the household's trips, travel included, outnumber that day's drivers. Each has its true start and end, every trip in it, and the drivers needed and available at the first moment when most are missing. The count of next week's clashes is right too. This relies on no match lasting over 25 hours.
- **Suggested rides.** The week suggests exactly the other households' cars to that very match that have room and aren't overbooked, each with its free seats. It does so while the match is on, it isn't yet time to leave, and one of the household's players has neither a seat nor a plan. Otherwise it suggests none.
- **Seats.** Making a new offer, taking a seat, giving one back and asking for one are each accepted exactly when the rules in NOTES.md allow it, and then take effect. A parent who offers, takes or asks has seen the match as the server would show it now. A household never adds seats if it has no driver on the day that it leaves, or no child in the team.
- **The last seat.** A seat is only given while the car has one left, and no child gets two seats to one match. While a car is on offer, only a child's own parents can take them out of it.
- **Plans.** Making or clearing one is accepted exactly when the rules in NOTES.md allow it, and changes no other plan. Making one gives back no seat but that child's, in the car that the page says it asked about. Clearing one changes no seat or request. The week shows each listed player's saved plan, and no change leaves a child with both a plan and a seat for one match. Editing a match ends exactly the plans that its new day or place should, and canceling it ends none.
- **Being away.** The list to confirm has exactly the household's children and their matches of that day that are on and aren't over, each with its seat. "We're away" is only accepted if the parent saw that list as the server would show it now. The day then has 0 drivers, all of those children are "Not playing", and no other day or plan has changed. Only the cars with a listed seat change, and no other family gets a notice but their drivers.
- **Overbooked offers.** Until its match is over, an offer can only become overbooked because a match is changed. An overbooked car never gets more seats or a new passenger. The week marks the household's own car, and each listed player's ride, exactly while that's overbooked and the match isn't over.
- **Being told.** A notice is always saved for a household when someone outside it:
  - takes its child's car away, or ends its offer, before the match is over.
  - ends its child's plan, other than by deleting the match.
  - ends its request for a seat.
  - changes the meeting place of a car that its child is in.
- **Keeping notices.** Only a household's own parents remove its notices, except as an offer ends. Then the notice of that car's meeting place can go, and so can one that its driver has about another family, or that another family has about its driver. Dismissing removes none but the one that was seen. The notice of a lost ride stays saved until they dismiss it, the child gets another seat, or the child is removed. It stays unchanged too, unless the first release deleted its match. This trusts that a child's id is never the same as another topic of a notice, such as a household's id.
- **Meeting places.** A household only gets the notice of a car's meeting place while it has a child in that car, and loses it in the very change in which its last child leaves. That doesn't cover a notice that an older release had already left out of date.
- **Showing notices.** No notice is listed once its match has been over for 12 hours, and each links to the day that its match is now on. Until then, a saved notice of a lost ride or an ended plan is always listed. A deleted match counts with the times that it last had, but one that the first release deleted isn't covered.
- **Who may change what.** These hold for every change.
  - Only staff change teams. Only staff and a team's coaches change its matches, and not once they're over.
  - Only its parents change a household or its children, set its days, make its plans, offer its seats or ask for some. Coaches and staff can only end a plan, an offer or a request.
  - Only a child's parents take or give back their seat. It's to a match of the child's team that's on, and is taken before it's time to leave.
  - Apart from whoever starts it, nobody joins a household without using up an unexpired invitation from one of its parents. Accepting one takes its code.
- **Children's names and phone numbers.** They can only be read through three functions. One is for the household itself and its calendar links. The other two are for a driver and a passenger's family, and only answer while they share a ride, until its match has been over for 12 hours.
- **The page's own code.** It can't panic over an index, a sum or a type's limit. That doesn't cover Stet's widgets.

## What's checked as each change is saved
No car has more passengers than seats, no match lasts over 25 hours, every car has a household and a match that's on, every passenger and every child with a plan plays in that match, every set day has a household, no team is removed while it's in use, an offer that ends leaves no notice that's tied to it, and only staff set someone else's name. Apart from the last two, a release checks these on all of the saved rows before it starts, and also that no child has two seats to one match.

## What's only tested
Several of the proofs rest on these:
- A call finishes, with no panic or hang, and then passes the checks above.
- Calls are made one after the other, and a refusal or a crash leaves nothing half done. That's the store's job.
- Dutch time is right: which day a moment falls on, when a day begins, and what the clock shows.
- A match's times, place and other details are shown as they're saved.
- Every notice and refusal has the right words.

Whatever else isn't listed above is only tested too. These are the nearest to what's proved:
- **The week.** It lists the right set days, and each match's players.
- **Offers and requests.** An offer can be changed or withdrawn, and a request ends when it should.
- **Plans.** The page's question names the same car that it sends to the server. The driver is told when a plan frees a seat.
- **Days and being away.** The right dates can be set, and "We're away" is accepted whenever it should be.
- **Overbooked offers.** The page warns of them. A coach's changes, and a household's other changes, are still accepted.
- **Notices.** The other notices are saved and listed. Each is tied to the right offer, and just the right ones go when that ends. A meeting place's notice stays while a brother or sister is still in the car. The other family is named when a match is called off late. The notices of a match that the first release deleted go on time.
- **Accounts.** Only the right people can let others in, disable them or give them a role. People who are waiting see nothing.
- **Privacy.** A driver and a passenger's family get the right child's name and the right number, going by the right time, and no copy gets further. A calendar link opens the right household. No other family is shown a plan or a set day, learns why an offer is overbooked, or can tell that a family is away.
- **The page and the calendar feed.** They show the right things. The feed finds its clashes by the same proved code as the week, but hasn't been tried in a real calendar app.

`stet test` runs:
- scenes with several people, races for seats, lost replies and crashes. One follows the steps under "Trying it".
- random weekends against a plain model, with brothers and sisters in one team, requests for seats, plans, set days, days away, overbooked offers, the notices about cars and requests, the turn of a week and both changes of the clocks. The notices about a match that's moved at random have a model too.
- each kind of text in "Plays in" and "Coaches", followed by each way to go on, and a save.
- generated tests that no route lets one family at another's data. Posting a match has one of its own.
- scenes that are played twice with a different email address, child's name, phone number, plan, count of drivers, day away or competing offer, in which outsiders have to be sent the same.

## Finding your way
- src/ is the server. Start with rows.stet and state.stet for the data, and rules.stet and access.stet for who may do what. The heart of it is clashes.stet, period.stet, week.stet, rides.stet, plans.stet, days.stet and absences.stet, and checks.stet has the refusals that they share. shortages.stet states the rule about clashes, for the proofs.
- src/notices.stet lists a household's notices. In src/notices/, topics.stet says what each is about, telling.stet writes them, and endings.stet has all that ends one.
- Each feature's tests are beside it. They share club.tests, families.tests and match_day.tests.
- site/ is the page, which starts in site/src/app.stet. share/ has what both use.
- The page uses Stet's own look, tables, dialogs, menus, toasts and pickers. It leaves widgets/tabs, since "Coming up" and "Played" only filter one table. The timeline is drawn by hand, as Stet has no part for it.

While you edit, `stet run --watch` keeps the page up to date at http://127.0.0.1:8081. Use that port in the links that it prints for mail, too.

Before a release, run `stet prove --thorough` and `stet test --thorough --scripts`, and `stet accept` if a saved type has changed.

## Putting it online
Stet's pages are experimental, and `stet doc KNOWN.pages` lists their known bugs.

For a hosting service, run `stet release --verify --target x86_64-linux-gnu` and then `stet deploy docker`, which adds a Dockerfile and out/backup. Ship everything in out/, and give it these settings. `stet doc DEPLOY BACKUPS` has the rest.
- HOST=0.0.0.0 serves other machines, and PORT is 8080 by default. HOSTS lists the names that people call it by, separated by commas, such as notes.example.com or a router's nas.lan or nas.fritz.box. The server refuses any other, apart from an address or a local name such as localhost.
- STET_BEHIND_PROXY=https says that a proxy in front of it handles TLS. With no proxy, as on a local network, set it to `none`. Passwords and cookies then travel unencrypted.
- DATA is the folder that it saves in, which has to be on a disk that lasts. After the first start, set DATA_THERE=1, so that it won't start empty if that disk is missing. Back it up with `out/backup --from FOLDER --to NEW_FOLDER`, and never with cp.
- ADMIN_EMAIL and ADMIN_PASSWORD add an admin. The server starts without them too, but then nobody can let people in. Use an address that's yours, since its mail can reset the password. If no admin can sign in, a new address adds another.
- SMTP is the mail relay's HOST:PORT, and SMTP_LOGIN is user:password@HOST if it needs a login. MAIL_FROM is the sender's address, and SITE_URL is where a mail's links lead.

Take a backup before each upgrade, if you may want to go back. A release may upgrade the saved data as it starts, and older ones then refuse it. This one upgrades notices that were saved before notices began to go with their car.
