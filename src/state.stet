// What the server saves. Rows are held in memory, and each change is synced to a log on disk before
// the reply is sent. The rules that every change has to follow are listed at the end.
import time { Date }
import unicode
import server/members
import server/private_rows { Private }
import server/saved_state
import server/store
import ./car { Car }
import ./roles { Role }
import ./rules

// A form shows the message that follows each `where`.
pub type UserName = Text
  where not it.is_blank() and it.char_count() <= 100, "Enter a name of up to 100 characters."

pub type Name = Text
  where not it.is_blank() and it.char_count() <= 60, "Enter a name of up to 60 characters."

pub type Note = Text where it.char_count() <= 300, "Keep the note to 300 characters."

// ## Teams

pub type CoachIds = List<Text> where it.size <= 10, "A team can have up to 10 coaches."

pub data Team { name: Name, coach_ids: CoachIds = [] }

pub data TeamIndexes { name: store.Index<Text> }

pub TeamIndexes is store.Indexes<Text, Team> {
  fn add_keys(edit self, _id: Text, team: Team) { @name.add_unique(unicode.name_key(team.name)) }
}

// ## Matches

pub type Side = home | away

pub type Place = Text
  where not it.is_blank() and it.char_count() <= 150, "Enter a place of up to 150 characters."

pub type TravelMinutes = Int where 0 <= it <= 300, "Enter from 0 to 300 minutes."

// `match` is one of Stet's own words, so a variable that holds one of these is called `game`.
pub data Match {
  team_id: Text,
  opponent: Name,
  side: Side,
  place: Place,
  starts: Moment,
  ends: Moment,
  travel_minutes: TravelMinutes,  // each way
  note: Note,
  is_canceled: Bool = false,
} where starts < ends

pub fn Match.leaves_at(self) -> Moment { @starts - 1m * @travel_minutes }
pub fn Match.is_back_at(self) -> Moment { @ends + 1m * @travel_minutes }

// A match is under way from when it's time to leave for it.
pub type Phase = upcoming | under_way | over

pub fn Match.phase(self, now: Moment) -> Phase {
  if now >= @ends { :over } else if now >= @leaves_at() { :under_way } else { :upcoming }
}

pub data MatchIndexes { team: store.Index<Text>, start: store.Index<(Text, Moment)> }

pub MatchIndexes is store.Indexes<Text, Match> {
  fn add_keys(edit self, _id: Text, game: Match) {
    @team.add(game.team_id)
    @start.add((game.team_id, game.starts))
  }
}

// ## Households
// Whatever is Private is owned by its household, and only access.stet can look inside it.

pub type DriverCount = Int where 0 <= it <= 9, "Enter from 0 to 9 drivers."

pub type Phone = Text
  where it.size <= 25 and it.bytes.all(c => c is '0'..='9' | ' ' | '+' | '-' | '(' | ')'),
    "Enter a phone number, such as 06 1234 5678."

pub data Household { name: Name, drivers: DriverCount, phone: Private<Phone> }

pub data ParentIndexes { household: store.Index<Text> }

pub ParentIndexes is store.Indexes<Text, Text> {
  fn add_keys(edit self, _user_id: Text, household_id: Text) { @household.add(household_id) }
}

// Whoever has the code may join the household, once.
pub data Invitation { code: Text, inviter_id: Text, expires: Moment }

pub data InvitationIndexes { code: store.Index<Text> }

pub InvitationIndexes is store.Indexes<Text, Invitation> {
  fn add_keys(edit self, _household_id: Text, invitation: Invitation) {
    @code.add_unique(invitation.code)
  }
}

pub data FeedIndexes { code: store.Index<Text> }

pub FeedIndexes is store.Indexes<Text, Text> {
  fn add_keys(edit self, _user_id: Text, code: Text) { @code.add_unique(code) }
}

pub type TeamIds = List<Text> where it.size <= 4, "A child can be in up to 4 teams."

pub data Child { name: Private<Name>, team_ids: TeamIds }

pub data ChildIndexes { team: store.Index<Text> }

pub ChildIndexes is store.Indexes<(Text, Text), Child> {
  fn add_keys(edit self, _key: (Text, Text), child: Child) {
    for team_id in child.team_ids { @team.add(team_id) }
  }
}

// ## Rides

pub data CarIndexes {
  driver: store.Index<Text>,
  passenger: store.Index<Text>,
  seat: store.Index<(Text, Text)>,
}

pub CarIndexes is store.Indexes<(Text, Text), Car> {
  fn add_keys(edit self, key: (Text, Text), offered: Car) {
    (match_id, driver_id) = key
    @driver.add(driver_id)
    for passenger in offered.passengers {
      @passenger.add(passenger.child_id)

      // The store refuses any change that would give a child two seats to one match.
      @seat.add_unique((match_id, passenger.child_id))
    }
  }
}

pub data RequestIndexes { household: store.Index<Text> }

pub RequestIndexes is store.Indexes<(Text, Text), Moment> {
  fn add_keys(edit self, key: (Text, Text), _asked: Moment) { @household.add(key.1) }
}

// ## Notices

// With `follows_name`, the text is about one of the household's children, and their name is put
// before it as it's shown. Whoever caused the notice may not be allowed to read that.
pub data Notice { text: Text, follows_name: Bool, at: Moment, day: Date, expires: Moment }

// ## The tables

pub type State {
  // By user id. Show these to others, and not email addresses.
  pub names: store.Table<Text, UserName> = store.Table(),
  pub teams: store.Table<Text, Team, store.InMemory, TeamIndexes> = store.Table(),
  pub matches: store.Table<Text, Match, store.InMemory, MatchIndexes> = store.Table(),
  pub households: store.Table<Text, Household> = store.Table(),

  // Each parent's household, by their user id.
  pub parents: store.Table<Text, Text, store.InMemory, ParentIndexes> = store.Table(),

  // By household and id.
  pub children: store.Table<(Text, Text), Child, store.InMemory, ChildIndexes> = store.Table(),

  // By household, so each has at most one.
  pub invitations: store.Table<Text, Invitation, store.InMemory, InvitationIndexes> = store.Table(),

  // The code in each parent's calendar link, by their user id.
  pub feeds: store.Table<Text, Text, store.InMemory, FeedIndexes> = store.Table(),

  // By match and the household that drives, so a car can only ever go to one match.
  pub cars: store.Table<(Text, Text), Car, store.InMemory, CarIndexes> = store.Table(),

  // When a household asked for a seat, by match and household.
  pub requests: store.Table<(Text, Text), Moment, store.InMemory, RequestIndexes> = store.Table(),

  // By household, match and topic.
  pub notices: store.Table<(Text, Text, Text), Private<Notice>> = store.Table(),
}

pub State is store.Tables

pub fn State.team_name(self, id: Str) -> Text {
  @teams.get(id)?.name else panic("a team that's in use isn't removed")
}

pub fn State.household_name(self, id: Str) -> Text {
  @households.get(id)?.name else panic("a household's rows are removed with it")
}

pub fn State.saved_match(self, id: Str) -> Match {
  @matches.get(id) else panic("a match's cars are removed when it's canceled")
}

// The household that drives a child to a match, if they have a ride.
pub fn State.driver_of(self, match_id: Str, child_id: Str) -> Text? {
  ((_, driver_id), _) = try @cars.find(it => it.seat, (match_id, child_id))
  driver_id
}

pub fn State.matches_driven_by(self, household_id: Str) -> List<Text> {
  @cars.all_with_key(it => it.driver, household_id).keys().map(key => key.0)
}

// The user ids of a household's parents.
pub fn State.parents_of(self, household_id: Str) -> List<Text> {
  @parents.all_with_key(it => it.household, household_id).keys()
}

// A team's matches that start from `from` up to `until`, by id, earliest first.
pub fn State.matches_between(
  self,
  team_id: Str,
  from: Moment,
  until: Moment,
) -> List<(Text, Match)> {
  @matches.all_by(it => it.start).from((team_id, from)).before((team_id, until)).to_list()
}

pub const database = saved_state.Database<State>.new()

// Users sign in with an email address that they've shown is theirs. Their session is in a cookie.
pub const store_options: saved_state.Options = saved_state.Options {
  members: members.Options {
    token_transport: :cookie,
    names: :confirmed_emails,
    top_role: Role.admin.rank(),  // so that an admin who leaves can be removed by another
  },
}

pub State is saved_state.Stored {
  keeps_members = true
  keeps_jobs = true
  staff_role = Role.staff.rank()  // The lowest rank for an export that takes `Staff`.

  // This runs after every change, whichever mutation, job or sign-up made it. If a rule is broken,
  // nothing is saved. `proved require` has `stet prove` show that no mutation can break one.
  fn rules(before: State, after: State, edit tx: saved_state.Tx) {
    // A new table won't compile until it's listed here, as a reminder to give it a rule.
    State {
      names: _,
      teams: _,
      matches: _,
      households: _,
      parents: _,
      children: _,
      invitations: _,
      feeds: _,
      cars: _,
      requests: _,
      notices: _,
    } = after

    tx.guard_rule("only staff can set someone else's name", rules.names_are_own(before, after, tx))

    kept_teams =
      tx.keeps_rule("only staff can change a team", rules.teams_are_by_staff(before, after, tx))
    proved require kept_teams

    kept_coaches = tx.keeps_rule(
      "only a team's coaches and staff change its matches",
      rules.matches_are_by_coaches(before, after, tx),
    )
    proved require kept_coaches

    kept_played = tx.keeps_rule(
      "a match that's over isn't changed",
      rules.played_matches_stay(before, after, tx),
    )
    proved require kept_played

    kept_households = tx.keeps_rule(
      "only its parents change a household or its children",
      rules.households_are_by_parents(before, after, tx),
    )
    proved require kept_households

    kept_parents = tx.keeps_rule(
      "nobody gets into a household uninvited",
      rules.parents_are_invited(before, after, tx),
    )
    proved require kept_parents

    kept_feeds = tx.keeps_rule(
      "a parent only makes their own calendar link",
      rules.feeds_are_own(before, after, tx),
    )
    proved require kept_feeds

    kept_offers = tx.keeps_rule(
      "only a household offers its own seats",
      rules.offers_are_by_drivers(before, after, tx),
    )
    proved require kept_offers

    kept_seats = tx.keeps_rule(
      "only a child's parents take or give back their seat",
      rules.seats_are_by_parents(before, after, tx),
    )
    proved require kept_seats

    kept_in_time = tx.keeps_rule(
      "a ride is arranged in time, to a match of the child's team",
      rules.seats_are_to_own_matches_in_time(before, after, tx),
    )
    proved require kept_in_time

    tx.guard_rule(
      "a family is told when its child loses a seat",
      rules.lost_seats_are_told(before, after, tx),
    )

    tx.guard_rule("a household only asks for itself", rules.requests_are_own(before, after, tx))
  }

  // These are also tested on all the saved rows, when a new release starts.
  fn invariants(before: State, after: State, edit checks: saved_state.Checks) {
    checks.guard_rule("a match's team exists", rules.matches_have_teams(before, after))
    checks.guard_rule("a child's teams exist", rules.children_have_teams(before, after))
    checks.guard_rule(
      "a car has a driver, and a match that's on",
      rules.cars_are_real(before, after),
    )
    checks.guard_rule("a passenger plays in the match", rules.passengers_are_players(before, after))
  }
}
