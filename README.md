# Hockey Week

A planner for a Dutch field hockey club. It merges the schedules of a family's teams into one week, shows first when the family is short of drivers, and puts teammates' spare seats beside each clash. Families offer, take and ask for seats, are told when a match or a ride changes, and can subscribe to their matches in a calendar app. [NOTES.md](NOTES.md) has the rules, and who may see and do what.

## Starting it
It needs Stet, and Node 22.15 or later.

    ADMIN_EMAIL=you@example.com ADMIN_PASSWORD=… stet run --watch

1. Open http://127.0.0.1:8081, and sign in as that admin. The server starts with no settings too, but then nobody can let people in.
2. Add the club's teams under Teams, and give each its coaches in its settings.
3. Invite people under People, or let in those who have created an account. `stet run` prints the mail that it would send.
4. Coaches post matches, and parents list their children and drivers under Household.

Any admin can demote or disable the other admins. Notices appear in the app, and aren't mailed.

## What's proved
`stet prove` shows these for every input, taking the store's library on trust.
- **Clashes.** Given a household's matches and rides, a moment is in a clash exactly when the trips under way, travel included, outnumber its drivers. Gathering those matches and rides, and picking the clashes, trips and count of drivers that a week shows, are only tested.
- **Suggested rides.** Each car that the week suggests is another household's offer to that very match, and has the free seats that it says. That no open car is left out is only tested.
- **The last seat.** A car takes one more passenger exactly when it has a seat left, and no mutation lets a family push out another's child to make room. That two calls at once are made one after the other is the store's job, and is tested.
- **Notices.** The server lists no notice once its match has been over for 12 hours, and gives each the day that its match is now on. Until then, a household's saved notice about one of its children, such as a lost ride, is always listed. No mutation deletes a match without keeping its last times, which then count in the same way. Only tested are that the other notices are listed, that a parent's other actions leave a notice alone, which Dutch day a time falls on, and the notices of a match that the first release deleted.
- **Who may change what,** for every mutation:
  - Only staff change teams. Only staff and a team's coaches change its matches, and not once they're over.
  - Only its parents change a household or its children, or offer its seats. Coaches and staff can only end an offer.
  - Only a child's parents take or give back their seat. It's to a match of the child's team that's on, and is taken before it's time to leave.
  - Apart from whoever starts it, nobody joins a household without using up an unexpired invitation from one of its parents. That they need its code is only tested.
- **Children's names and phone numbers** can only be opened by three functions: for the household itself and its calendar links, for a family whose child it drives (the phone number), and for one that drives its child. That no copy gets further is only tested.

## What's checked as each change is saved
No car has more passengers than seats, no child has two seats to one match, no car goes to a canceled match, a family has a notice whenever its child's car is taken away before the match is over, and only a household's own parents remove its notices.

## What's only tested
Everything else, including the page, Dutch time, the calendar feed, and that people who are waiting see nothing. `stet test` runs scenes with several people, races for the last seat, lost replies and crashes, and compares random weekends, and the notices about a match that's moved at random, with plain models. The feed hasn't been tried in a real calendar app.

## Finding your way
- src/ is the server. Start with rows.stet and state.stet for the data, rules.stet and access.stet for who may do what, and clashes.stet, week.stet and rides.stet for the heart of it.
- site/ is the page, which starts in site/src/app.stet. share/ has what both use.
- The page uses Stet's own look, tables, dialogs, menus, toasts and pickers. It leaves widgets/tabs, since "Coming up" and "Played" only filter one table. The timeline is drawn by hand, as Stet has no part for it.

Before a release, run `stet prove --thorough` and `stet test --thorough --scripts`, and `stet accept` if a saved type has changed.

## Putting it online
Stet's pages are experimental, and `stet doc KNOWN.pages` lists their known bugs.

For a hosting service, run `stet release --verify --target x86_64-linux-gnu` and then `stet deploy docker`, which adds a Dockerfile and out/backup. Ship everything in out/, and give it these settings. `stet doc DEPLOY BACKUPS` has the rest.
- HOST=0.0.0.0 serves other machines, and PORT is 8080 by default. HOSTS lists the names that people call it by, separated by commas, such as notes.example.com or a router's nas.lan or nas.fritz.box. The server refuses any other, apart from an address or a local name such as localhost.
- STET_BEHIND_PROXY=https says that a proxy in front of it handles TLS. With no proxy, as on a local network, set it to `none`. Passwords and cookies then travel unencrypted.
- DATA is the folder that it saves in, which has to be on a disk that lasts. After the first start, set DATA_THERE=1, so that it won't start empty if that disk is missing. Back it up with `out/backup --from FOLDER --to NEW_FOLDER`, and never with cp.
- ADMIN_EMAIL and ADMIN_PASSWORD add an admin. Use an address that's yours, since its mail can reset the password. If no admin can sign in, a new address adds another.
- SMTP is the mail relay's HOST:PORT, and SMTP_LOGIN is user:password@HOST if it needs a login. MAIL_FROM is the sender's address, and SITE_URL is where a mail's links lead.
