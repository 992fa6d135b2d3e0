// Who may see and do what. Queries and mutations get their rows from these functions, and don't
// test the user themselves.
import calls
import server/backend { User }
import server/private_rows { Private, Reader }
import ./car { Car, Passenger }
import ./checks { check_is_not_over }
import ./notices/topics { NoticeKey }
import ./roles { Role }
import ./rows { Child, Household, Invitation, Match, Notice, Team }
import ./state { State }

// Someone whom staff have let in. Only this module can make one, so an export can't skip the check.
pub check Member { pub readonly id: Text, is_staff: Bool }

pub fn member(user: User) -> Member {
  claim succeeds == (user.role >= Role.member.rank())

  if user.role < Role.member.rank() {
    fail calls.forbidden("The club hasn't let you in yet.").with_code("waiting")
  }

  Member { id: user.id, is_staff: user.role >= Role.staff.rank() }
}

// ## Teams

// Every team, by id.
pub fn teams(db: State, _: Member) -> List<(Text, Team)> { db.teams.all().to_list() }

pub fn team(db: State, _: Member, id: Str) -> Team {
  db.teams.get(id) else fail calls.not_found("There's no such team.")
}

// Staff stand in for any team's coach.
pub fn Member.may_coach(self, of_team: Team) -> Bool { @is_staff or of_team.coach_ids.has(@id) }

pub fn check_coaches(db: State, caller: Member, team_id: Str) {
  if not caller.may_coach(team(db, caller, team_id)) {
    fail calls.forbidden("Only this team's coaches can change its matches.")
  }
}

// ## Matches

// All of a team's matches, by id, earliest first.
pub fn matches_of(db: State, _: Member, team_id: Str) -> List<(Text, Match)> {
  db.matches.all_with_key(it => it.team, team_id).to_list().sorted_by(((_, game)) => game.starts)
}

pub fn one_match(db: State, _: Member, id: Str) -> Match {
  db.matches.get(id) else fail calls.not_found("That match has been deleted.")
}

pub fn match_to_change(db: State, caller: Member, id: Str, now: Moment) -> Match {
  game = one_match(db, caller, id)
  check_coaches(db, caller, game.team_id)
  check_is_not_over(game, now)
  game
}

// ## Households

// A member who has a household. Their Reader opens what's private to that one, and no other.
pub check Parent { pub readonly id: Text, pub readonly household_id: Text, reader: Reader }

pub fn as_parent(db: State, caller: Member) -> Parent? {
  claim (result is none) == (db.parents.row(caller.id) is none)
  claim if result is some(found) {
    db.parents.row(caller.id) == found.household_id and found.reader.owner == found.household_id
  }

  household_id = try db.parents.get(caller.id)
  Parent { id: caller.id, household_id, reader: private_rows.read_as(household_id) }
}

pub fn parent(db: State, user: User) -> Parent {
  as_parent(db, member(user)) else fail calls.invalid("Set up your household first.")
}

pub fn Parent.open<T: Copy + Owned>(self, own: Private<T>) -> T {
  own.read(@reader) else panic("that belongs to another household")
}

pub fn Parent.household(self, db: State) -> Household {
  db.households.get(@household_id) else panic("a household that has a parent isn't removed")
}

// By id, in the order that they were added.
pub fn Parent.children(self, db: State) -> List<(Text, Child)> { db.children_of(@household_id) }

pub fn Parent.child(self, db: State, id: Str) -> Child {
  db.children.get((@household_id, id))
    else fail calls.not_found("That child isn't in your household.")
}

// The invitation that has this code, and its household's id, for as long as it can be used.
pub fn invitation(db: State, _: Member, code: Str, now: Moment) -> (Text, Invitation)? {
  (household_id, found) = try db.invitations.find(it => it.code, code)
  if now < found.expires { (household_id, found) } else { none }
}

pub fn Parent.child_name(self, db: State, id: Str) -> Text {
  @open(db.children.get((@household_id, id))?.name else panic("that isn't one of their children"))
}

pub fn Parent.has_player_in(self, db: State, team_id: Str) -> Bool {
  claim result == any id: Text {
    db.children.row((@household_id, id)) is some(child) and child.team_ids.has(team_id)
  }

  @children(db).any(((_, child)) => child.team_ids.has(team_id))
}

pub fn Parent.notices(self, db: State) -> List<(NoticeKey, Notice)> {
  claim every key: NoticeKey {
    (household_id, _, _) = key
    (any (listed, _) in result { listed == key })
      == (household_id == @household_id and db.notices.row(key) is not none)
  }

  db.notices.all().under(@household_id).to_list().map(((key, notice)) => (key, @open(notice)))
}

// The parent whose calendar link has this code. A link is removed when its parent is disabled.
pub fn subscriber(db: State, code: Str) -> Parent? {
  (user_id, _) = try db.feeds.find(it => it.code, code)
  as_parent(db, Member { id: user_id, is_staff: false })
}

// ## Rides

pub fn Parent.own_car(self, db: State, match_id: Str) -> Car? {
  db.cars.get((match_id, @household_id))
}

// Families who share a ride can reach each other until well after the longest trip home.
fn is_current(db: State, match_id: Str, now: Moment) -> Bool {
  db.matches.get(match_id) is some(game) and now < game.ends + 12h
}

// The phone number of a household that drives one of the caller's children to this match.
pub fn driver_phone(
  db: State,
  caller: Parent,
  match_id: Str,
  driver_id: Str,
  now: Moment,
) -> Text? {
  claim if result is not none { not is_long_over(db, match_id, now) }
  claim if result is not none {
    db.cars.row((match_id, driver_id)) is some(saved)
      and any passenger in saved.passengers { passenger.household_id == caller.household_id }
  }

  if not is_current(db, match_id, now) { return none }
  if not (try db.cars.get((match_id, driver_id))).carries(caller.household_id) { return none }
  (try db.households.get(driver_id)).phone.read(private_rows.read_as(driver_id))
}

// The name of a child whom the caller drives to this match, and their household's phone number.
pub fn passenger_name_and_phone(
  db: State,
  caller: Parent,
  match_id: Str,
  passenger: Passenger,
  now: Moment,
) -> (Text, Text)? {
  claim if result is not none { not is_long_over(db, match_id, now) }
  claim if result is not none {
    db.cars.row((match_id, caller.household_id)) is some(saved) and saved.passengers.has(passenger)
  }

  if not is_current(db, match_id, now) { return none }
  if not (try caller.own_car(db, match_id)).passengers.has(passenger) { return none }
  child = try db.children.get((passenger.household_id, passenger.child_id))
  household = try db.households.get(passenger.household_id)
  reader = private_rows.read_as(passenger.household_id)
  (try child.name.read(reader), try household.phone.read(reader))
}

// ## What the claims mean

// The user's household, if they're a parent whom the club has let in.
pub spec fn household_of(db: State, user: User) -> Text? {
  if user.role >= Role.member.rank() { db.parents.row(user.id) } else { none }
}

spec fn is_long_over(db: State, match_id: Str, now: Moment) -> Bool {
  db.matches.row(match_id) is not some(game) or now >= game.ends + 12h
}
