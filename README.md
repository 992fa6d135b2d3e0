# Hockey Week

A planner for a Dutch field hockey club. It merges the schedules of a family's teams into one week, shows first when the family is short of drivers, and puts teammates' spare seats beside each clash. Families offer, take and ask for seats, say that a child isn't playing or makes their own way, set their drivers for a single day, and say at once that they're all away. They're told when a match or a ride changes, are warned when a driver is promised twice, and can subscribe to their matches in a calendar app. [NOTES.md](NOTES.md) has the rules, and who may see and do what.

## Starting it
It needs Stet, and Node 22.15 or later.

    ADMIN_EMAIL=you@example.com ADMIN_PASSWORD=… stet run --watch

1. Open http://127.0.0.1:8081, and sign in as that admin. The server starts with no settings too, but then nobody can let people in.
2. Add the club's teams under Teams, and give each its coaches in its settings.
3. Invite people under People, or let in those who have created an account. `stet run` prints the mail that it would send.
4. Coaches post matches, and parents list their children and usual drivers under Household. They make plans, set days and say "We're away" in their week.

## Limits
A club should know these before it relies on the app.

**Trust and privacy**
- Nobody checks that a child really is in a team. So any member can list one, and get a driver's phone number by taking a seat. The driver gets a notice of the seat, but isn't asked first. By offering seats, such a member gets the name and phone number of any child who takes one.
- A calendar link survives a new password, and the removal of the other parent. Whoever has copied it can see where the children play until it's turned off.
- Any admin can demote or disable the other admins.

**Rides**
- A child in two teams can have seats to two matches that overlap. A clash only counts drivers, so nothing warns that a child is expected in two places.
- "Phone" is for one number. Two numbers in it are dialed as one.
- Phone numbers go with the ride: once it ends, neither family sees the other's. That's so even if a match is called off after it's time to leave.
- Taking a child out of a team gives back their seats to its matches, and the page doesn't ask first.
- Disabling a household's last parent ends its offers at once, with no question, and enabling them doesn't bring those back. The household keeps its requests and its seats, which nobody can then give back, and its drivers aren't told.
- A move within the day keeps each car's "Where to meet", even if that names a time, and the driver isn't asked to check it.

**News that sends no notice**

Notices appear in the app, and aren't mailed. None is sent for:
- a new match, even if it's tomorrow, or a match's new opponent or note.
- a seat that's given back or added to a car, even to a family that has asked for one. Only a new offer is announced.
- a ride that becomes overbooked. Only that match's week warns of it.
- a meeting place that changed just before a family took its seat, even if its page still showed the earlier one.

**Past weeks**
- Past weeks follow a child's present teams. Once a child changes teams, those weeks show the new team's matches, with clashes that never were, and lose the child's rides. A team that has played a match can never be removed.
- A match that's over can also turn into a clash that never was. That happens if the family says "We're away" later that day, or if its driver deletes their household, which ends the ride with no notice.

**The page**
- A child's name of 60 letters runs off a phone's screen.

## What's proved
`stet prove` shows the rules below for every input, taking the store's library on trust. All but the last are about what the server answers and saves.

Several of them rest on the same things, which are only tested:
- That a call finishes, with no panic or hang, and then passes the checks in the next section.
- Dutch time: which day a moment falls on, when a day begins, and what the clock shows.
- That a match's times, place and other details are shown as they're saved. So where a parent has to have seen a match "as it now is", it's proved that they saw what the server would show now.
- The words of every notice and refusal.
- That calls are made one after the other, and that a refusal or a crash leaves nothing half done. That's the store's job.

The rules:
- **Clashes.** A parent's week lists exactly the household's matches that start in it, and exactly the clashes that those are in. A clash is a whole stretch of time in which the household's trips, travel included, outnumber that day's drivers. Each has its true start and end, every trip in it, and the drivers needed and available at the first moment when most are missing. The count of next week's clashes is right too. This relies on no match lasting over 25 hours, which is checked. The week's lists of set days and of each match's players are only tested.
- **Suggested rides.** The week suggests exactly the other households' cars to that very match that have room and aren't overbooked, each with its free seats. It does so while the match is on, it isn't yet time to leave, and one of the household's players has neither a seat nor a plan. Otherwise it suggests none.
- **Seats.** Offering seats, taking one, giving one back and asking for one are each accepted exactly when the rules in NOTES.md allow it, and then take effect. A parent who offers, takes or asks has seen the match as it now is. A household never adds seats if it has no driver on the day that it leaves, or no child in the team. That an offer can be changed or withdrawn is only tested, and so is when a request ends.
- **The last seat.** A seat is only given while the car has one left, and no child gets two seats to one match. While a car is on offer, only a child's own parents can take them out of it.
- **Plans.** Making or clearing one is accepted exactly when the rules in NOTES.md allow it, and changes no other plan. Making one gives back no seat but that child's, in the car that the page says it asked about. That the page names that same car in its question is only tested. Clearing one changes no seat or request. The week shows each listed player's saved plan, and no change leaves a child with both a plan and a seat for one match. Editing a match ends exactly the plans that its new day or place should, and canceling it ends none. That the driver is told when a plan frees a seat is only tested.
- **Being away.** The list to confirm has exactly the household's children and their matches of that day that are on and aren't over, each with its seat. "We're away" is only accepted if the parent saw that list as it now is. The day then has 0 drivers, all of those children are "Not playing", and no other day or plan has changed. Only the cars with a listed seat change, and no other family gets a notice but their drivers. That it's accepted whenever it should be, and for which dates, is only tested.
- **Overbooked offers.** Until its match is over, an offer can only become overbooked because a match is changed. An overbooked car never gets more seats or a new passenger. The week marks the household's own car, and each listed player's ride, exactly while that's overbooked and the match isn't over. Only tested are the page's warnings, which dates can be set, that no other family learns why, and that a coach's changes and a household's other changes are still accepted.
- **Being told.** A notice is always saved for a household when someone outside it:
  - takes its child's car away, or ends its offer, before the match is over.
  - ends its child's plan, other than by deleting the match.
  - ends its request for a seat.
  - changes the meeting place of a car that its child is in.

  That any other notice is saved is only tested.
- **Keeping notices.** Only a household's own parents remove its notices, except as an offer ends. Then the notice of that car's meeting place can go, and so can one that its driver has about another family, or that another family has about its driver. That just the right ones of those go is only tested. Dismissing removes none but the one that was seen. The notice of a lost ride stays saved, unchanged, until they dismiss it, the child gets another seat, or the child is removed. This trusts that a child's id is never the same as another subject of a notice, such as a household's id.
- **Meeting places.** A household only gets the notice of a car's meeting place while it has a child in that car, and loses it in the very change in which its last child leaves. A notice that was already out of date at the upgrade isn't covered. That it stays while a brother or sister is still in the car is only tested.
- **Showing notices.** No notice is listed once its match has been over for 12 hours, and each links to the day that its match is now on. A deleted match counts with the times that it last had. Until then, a saved notice of a lost ride or an ended plan is always listed. That the other notices are listed is only tested. So is all that happens to the notices of a match that the first release deleted, since it didn't keep those times.
- **Who may change what.** These hold for every change. Who may let people in, disable them or give them a role is only tested.
  - Only staff change teams. Only staff and a team's coaches change its matches, and not once they're over.
  - Only its parents change a household or its children, set its days, make its plans, offer its seats or ask for some. Coaches and staff can only end a plan, an offer or a request.
  - Only a child's parents take or give back their seat. It's to a match of the child's team that's on, and is taken before it's time to leave.
  - Apart from whoever starts it, nobody joins a household without using up an unexpired invitation from one of its parents. Accepting one takes its code.
- **Children's names and phone numbers** can only be read through three functions. One is for the household itself and its calendar links. The other two are for a driver and a passenger's family, and only answer while they share a ride, until its match has been over for 12 hours. That those two give the right child's name and the right family's number is only tested. So is that they're told the right time, that a calendar link opens the right household, and that no copy gets further.
- **The page's own code** can't panic over an index, a sum or a type's limit. That doesn't cover Stet's widgets, or say that what it shows is right.

## What's checked as each change is saved
No car has more passengers than seats, no match lasts over 25 hours, every car has a household and a match that's on, every passenger and every child with a plan plays in that match, every set day has a household, no team is removed while it's in use, an offer that ends leaves no notice that's tied to it, and only staff set someone else's name. Apart from the last two, a release checks these on all of the saved rows before it starts, and also that no child has two seats to one match.

## What's only tested
Everything else, including the page, Dutch time, the calendar feed, when a request for seats ends, which offer a notice is tied to, who is named when a match is called off late, that no other family is shown a plan or a set day or can tell that a family is away, and that people who are waiting see nothing. The feed finds its clashes by the same proved code as the week, but hasn't been tried in a real calendar app. `stet test` runs:
- scenes with several people, races for seats, lost replies and crashes.
- random weekends against a plain model, with brothers and sisters in one team, requests for seats, plans, set days, days away, overbooked offers, the notices about cars and requests, the turn of a week and both changes of the clocks. The notices about a match that's moved at random have a model too.
- each kind of text in "Plays in" and "Coaches", followed by each way to go on, and a save.
- generated tests that no route lets one family at another's data. Posting a match has one of its own.
- scenes that are played twice with a different email address, child's name, phone number, plan, count of drivers, day away or competing offer, in which outsiders have to be sent the same.

## Finding your way
- src/ is the server. Start with rows.stet and state.stet for the data, rules.stet and access.stet for who may do what, and clashes.stet, period.stet, week.stet, rides.stet, plans.stet, days.stet and absences.stet for the heart of it. shortages.stet states the rule about clashes, for the proofs.
- site/ is the page, which starts in site/src/app.stet. share/ has what both use.
- The page uses Stet's own look, tables, dialogs, menus, toasts and pickers. It leaves widgets/tabs, since "Coming up" and "Played" only filter one table. The timeline is drawn by hand, as Stet has no part for it.

Before a release, run `stet prove --thorough` and `stet test --thorough --scripts`, and `stet accept` if a saved type has changed.

## Putting it online
Stet's pages are experimental, and `stet doc KNOWN.pages` lists their known bugs.

For a hosting service, run `stet release --verify --target x86_64-linux-gnu` and then `stet deploy docker`, which adds a Dockerfile and out/backup. Ship everything in out/, and give it these settings. `stet doc DEPLOY BACKUPS` has the rest.
- HOST=0.0.0.0 serves other machines, and PORT is 8080 by default. HOSTS lists the names that people call it by, separated by commas, such as notes.example.com or a router's nas.lan or nas.fritz.box. The server refuses any other, apart from an address or a local name such as localhost.
- STET_BEHIND_PROXY=https says that a proxy in front of it handles TLS. With no proxy, as on a local network, set it to `none`. Passwords and cookies then travel unencrypted.
- DATA is the folder that it saves in, which has to be on a disk that lasts. After the first start, set DATA_THERE=1, so that it won't start empty if that disk is missing. Back it up with `out/backup --from FOLDER --to NEW_FOLDER`, and never with cp.
- ADMIN_EMAIL and ADMIN_PASSWORD add an admin. Use an address that's yours, since its mail can reset the password. If no admin can sign in, a new address adds another.
- SMTP is the mail relay's HOST:PORT, and SMTP_LOGIN is user:password@HOST if it needs a login. MAIL_FROM is the sender's address, and SITE_URL is where a mail's links lead.

This release upgrades the notices that earlier ones saved, and those then refuse the data. So take a backup first, if you may want to go back.
