// What the server saves. Rows are held in memory, and each change is synced to a log on disk before
// the reply is sent. The rules that every change has to follow are listed at the end.
import time { Date }
import server/members
import server/private_rows { Private }
import server/saved_state
import server/store
import ../share/plan { Plan }
import ./car { Car }
import ./notices/topics { NoticeKey }
import ./promises
import ./roles { Role }
import ./rows {
  CarIndexes, Child, ChildIndexes, DriverCount, FeedIndexes, Household, Invitation,
  InvitationIndexes, Match, MatchIndexes, MatchTimes, Notice, NoticeIndexes, ParentIndexes,
  PlanIndexes, PlanKey, RequestIndexes, Team, TeamIndexes, UserName,
}
import ./rules

pub type State {
  // By user id. Show these to others, and not email addresses.
  pub names: store.Table<Text, UserName> = store.Table(),
  pub teams: store.Table<Text, Team, store.InMemory, TeamIndexes> = store.Table(),
  pub matches: store.Table<Text, Match, store.InMemory, MatchIndexes> = store.Table(),
  pub households: store.Table<Text, Household> = store.Table(),

  // The times that each deleted match last had, since the notices about it outlast it.
  pub deleted_matches: store.Table<Text, MatchTimes> = store.Table(),

  // A household's drivers on each date that it has set, by household and date.
  pub driver_days: store.Table<(Text, Date), DriverCount> = store.Table(),

  // Each parent's household, by their user id.
  pub parents: store.Table<Text, Text, store.InMemory, ParentIndexes> = store.Table(),

  // By household and id.
  pub children: store.Table<(Text, Text), Child, store.InMemory, ChildIndexes> = store.Table(),

  // By household, so each has at most one.
  pub invitations: store.Table<Text, Invitation, store.InMemory, InvitationIndexes> = store.Table(),

  // The code in each parent's calendar link, by their user id.
  pub feeds: store.Table<Text, Text, store.InMemory, FeedIndexes> = store.Table(),

  // By match and the household that drives, so a car can only ever go to one match.
  pub cars: store.Table<(Text, Text), Car, store.InMemory, CarIndexes> = store.Table(),

  // When a household asked for a seat, by match and household.
  pub requests: store.Table<(Text, Text), Moment, store.InMemory, RequestIndexes> = store.Table(),

  pub plans: store.Table<PlanKey, Plan, store.InMemory, PlanIndexes> = store.Table(),
  pub notices: store.Table<NoticeKey, Private<Notice>, store.InMemory, NoticeIndexes> =
    store.Table(),
}

pub State is store.Tables

pub fn State.team_name(self, id: Str) -> Text {
  @teams.get(id)?.name else panic("a team that's in use isn't removed")
}

pub fn State.household_name(self, id: Str) -> Text {
  @households.get(id)?.name else panic("a household's rows are removed with it")
}

pub fn State.drivers_of(self, household_id: Str) -> DriverCount {
  @households.get(household_id)?.drivers else panic("a household's rows are removed with it")
}

pub fn State.drivers_on(self, household_id: Str, date: Date) -> DriverCount {
  @driver_days.get((household_id, date)) else @drivers_of(household_id)
}

pub fn State.saved_match(self, id: Str) -> Match {
  @matches.get(id) else panic("a match's cars, requests and plans are gone once it's deleted")
}

// `State.invariants` makes sure of this.
pub spec fn State.has_short_matches(self) -> Bool {
  every id: Text {
    if @matches.row(id) is some(game) { game.ends <= game.starts + 25h }
  }
}

// A match's times as it's now scheduled, or as it last was if it has been deleted.
pub fn State.times_of(self, match_id: Str) -> MatchTimes? {
  if @matches.get(match_id) is some(game) { game.times() } else { @deleted_matches.get(match_id) }
}

pub spec fn State.rides_with(self, match_id: Str, child_id: Str, driver_id: Str) -> Bool {
  @cars.row((match_id, driver_id)) is some(saved) and saved.seats_child(child_id)
}

pub spec fn State.drives_for(self, match_id: Str, driver_id: Str, household_id: Str) -> Bool {
  @cars.row((match_id, driver_id)) is some(saved)
    and any it in saved.passengers { it.household_id == household_id }
}

pub spec fn State.has_seat(self, match_id: Str, child_id: Str) -> Bool {
  any driver_id: Text { @rides_with(match_id, child_id, driver_id) }
}

// No child is in two cars to one match, or twice in one car.
pub spec fn State.has_single_seats(self) -> Bool {
  (every key: (Text, Text) {
    if @cars.row(key) is some(saved) { saved.has_no_child_twice() }
  })
    and every key: (Text, Text) {
      every other: (Text, Text) {
        if key.0 == other.0
            and key.1 != other.1
            and @cars.row(key) is some(first)
            and @cars.row(other) is some(second) {
          every it in first.passengers { not second.seats_child(it.child_id) }
        }
      }
    }
}

pub spec fn State.has_plan(self, household_id: Str, child_id: Str, match_id: Str) -> Bool {
  @plans.row((household_id, child_id, match_id)) is not none
}

// The household that drives a child to a match, if they have a ride.
pub fn State.driver_of(self, match_id: Str, child_id: Str) -> Text? {
  claim (result is not none) == @has_seat(match_id, child_id)
  claim every driver_id: Text {
    (result == driver_id) == @rides_with(match_id, child_id, driver_id)
  }

  ((_, driver_id), _) = try @cars.find(it => it.seat, (match_id, child_id))
  driver_id
}

pub fn State.matches_driven_by(self, household_id: Str) -> List<Text> {
  claim result.all_distinct(id => id)
  claim every id: Text {
    result.has(id) == (@cars.row((id, household_id)) is not none)
  }

  @cars.all_with_key(it => it.driver, household_id).keys().map(key => key.0)
}

pub fn State.children_of(self, household_id: Str) -> List<(Text, Child)> {
  claim @lists_children(household_id, result)

  @children.all().under(household_id).to_list().map(((key, child)) => (key.1, child))
}

// Whether these are all of a household's children, by id.
pub spec fn State.lists_children(self, household_id: Str, listed: [(Text, Child)]) -> Bool {
  (every (id, child) in listed { identical(@children.row((household_id, id)), some(child)) })
    and every id: Text {
      if @children.row((household_id, id)) is not none {
        any it in listed { it.0 == id }
      }
    }
}

// The user ids of a household's parents.
pub fn State.parents_of(self, household_id: Str) -> List<Text> {
  @parents.all_with_key(it => it.household, household_id).keys()
}

// A team's matches that start from `from` up to `until`, by id, earliest first.
pub fn State.matches_between(
  self,
  team_id: Str,
  from: Moment,
  until: Moment,
) -> List<(Text, Match)> {
  claim every (id, game) in result {
    @matches.row(id) == game and game.team_id == team_id and from <= game.starts < until
  }

  claim every id: Text {
    if @matches.row(id) is some(game) and game.team_id == team_id and from <= game.starts < until {
      any listed in result { listed.0 == id }
    }
  }

  found = @matches.all_by(it => it.start).from((team_id, from)).before((team_id, until)).to_list()
  prove every id: Text {
    if @matches.row(id) is some(game) and game.team_id == team_id and from <= game.starts < until {
      found.map(row => row.0).has(id)
    }
  }

  found
}

pub const database = saved_state.Database<State>.new()

// Users sign in with an email address that they've shown is theirs. Their session is in a cookie.
pub const store_options: saved_state.Options = saved_state.Options {
  members: members.Options {
    token_transport: :cookie,
    names: :confirmed_emails,
    top_role: Role.admin.rank(),  // so that an admin who leaves can be removed by another
  },
}

pub State is saved_state.Stored {
  keeps_members = true
  keeps_jobs = true
  staff_role = Role.staff.rank()  // The lowest rank for an export that takes `Staff`.

  // This runs after every change, whichever mutation, job or sign-up made it. If a rule is broken,
  // nothing is saved. `proved require` has `stet prove` show that no mutation can break one.
  fn rules(before: State, after: State, edit tx: saved_state.Tx) {
    // A new table won't compile until it's listed here, as a reminder to give it a rule.
    State {
      names: _,
      teams: _,
      matches: _,
      deleted_matches: _,
      households: _,
      driver_days: _,
      parents: _,
      children: _,
      invitations: _,
      feeds: _,
      cars: _,
      requests: _,
      plans: _,
      notices: _,
    } = after

    rules_on_club(before, after, edit tx)
    rules_on_matches(before, after, edit tx)
    rules_on_households(before, after, edit tx)
    rules_on_offers_and_seats(before, after, edit tx)
    rules_on_overbooking(before, after, edit tx)
    rules_on_requests(before, after, edit tx)
    rules_on_plans(before, after, edit tx)
    rules_on_being_told(before, after, edit tx)
    rules_on_ending_notices(before, after, edit tx)

    // The index of seats checks this too, on each change and at a start. It's here since a function
    // only passes on its helpers' `proved require` lines if it has one of its own.
    if not tx.skips_proof {
      proved require if before.has_single_seats() { after.has_single_seats() }
    }
  }

  // These are also tested on all the saved rows, when a new release starts.
  fn invariants(before: State, after: State, edit checks: saved_state.Checks) {
    // Matches
    // The search for clashes counts on this, to know how far back a trip may have begun.
    are_short = after.matches.all_changes(before.matches, (_, _, saved) => {
      saved is not some(game) or game.ends <= game.starts + rows.longest_match
    })

    checks.guard_rule("a match lasts no more than a day", are_short)
    proved require if before.has_short_matches() and are_short and checks.have_passed() {
      after.has_short_matches()
    }

    checks.guard_rule("a match's team exists", rules.matches_have_teams(before, after))

    // Households
    checks.guard_rule("a set day's household exists", rules.days_have_households(before, after))
    checks.guard_rule("a child's teams exist", rules.children_have_teams(before, after))

    // Offers and seats
    checks.guard_rule(
      "a car has a driver, and a match that's on",
      rules.cars_are_real(before, after),
    )
    checks.guard_rule("a passenger plays in the match", rules.passengers_are_players(before, after))
    checks.guard_rule("a child has one seat in a car", rules.passengers_are_distinct(before, after))

    // Plans
    checks.guard_rule(
      "a child with a plan plays in the match",
      rules.plans_are_for_players(before, after),
    )
  }
}

pub proof fn starts_out_valid() {
  claim State {}.has_short_matches() and State {}.has_single_seats()
}

// ## The rules, by subject
// rules.stet says what each means, in the same order.

fn rules_on_club(before: State, after: State, edit tx: saved_state.Tx) {
  tx.guard_rule("only staff can set someone else's name", rules.names_are_own(before, after, tx))

  kept_teams =
    tx.keeps_rule("only staff can change a team", rules.teams_are_by_staff(before, after, tx))
  proved require kept_teams
}

fn rules_on_matches(before: State, after: State, edit tx: saved_state.Tx) {
  kept_coaches = tx.keeps_rule(
    "only a team's coaches and staff change its matches",
    rules.matches_are_by_coaches(before, after, tx),
  )
  proved require kept_coaches

  kept_played =
    tx.keeps_rule("a match that's over isn't changed", rules.played_matches_stay(before, after, tx))
  proved require kept_played

  kept_times = tx.keeps_rule(
    "a deleted match keeps the times that it last had",
    rules.deleted_matches_keep_times(before, after),
  )
  proved require kept_times
}

fn rules_on_households(before: State, after: State, edit tx: saved_state.Tx) {
  kept_households = tx.keeps_rule(
    "only its parents change a household or its children",
    rules.households_are_by_parents(before, after, tx),
  )
  proved require kept_households

  kept_days = tx.keeps_rule(
    "only its parents set a household's days",
    rules.days_are_by_parents(before, after, tx),
  )
  proved require kept_days

  kept_parents = tx.keeps_rule(
    "nobody gets into a household uninvited",
    rules.parents_are_invited(before, after, tx),
  )
  proved require kept_parents

  kept_feeds = tx.keeps_rule(
    "a parent only makes their own calendar link",
    rules.feeds_are_own(before, after, tx),
  )
  proved require kept_feeds
}

fn rules_on_offers_and_seats(before: State, after: State, edit tx: saved_state.Tx) {
  kept_offers = tx.keeps_rule(
    "only a household offers its own seats",
    rules.offers_are_by_drivers(before, after, tx),
  )
  proved require kept_offers

  kept_seats = tx.keeps_rule(
    "only a child's parents take or give back their seat",
    rules.seats_are_by_parents(before, after, tx),
  )
  proved require kept_seats

  kept_in_time = tx.keeps_rule(
    "a ride is arranged in time, to a match of the child's team",
    rules.seats_are_to_own_matches_in_time(before, after, tx),
  )
  proved require kept_in_time

  kept_new_seats = tx.keeps_rule(
    "seats are only added by a household with a driver, and a child in the team",
    rules.new_seats_are_from_team_drivers(before, after),
  )
  proved require kept_new_seats
}

fn rules_on_overbooking(before: State, after: State, edit tx: saved_state.Tx) {
  kept_overbooked_cars = tx.keeps_rule(
    "an overbooked car gets no new seats or passengers",
    rules.overbooked_cars_take_no_more(before, after),
  )
  proved require kept_overbooked_cars

  kept_promised_drivers = tx.keeps_rule(
    "a household keeps the drivers that its offers need",
    rules.promised_drivers_stay(before, after, tx),
  )
  proved require kept_promised_drivers

  // Those two are meant to leave only one way for an offer to become overbooked: a changed match.
  proof promises.ways_to_add_risk(before, after, tx.now)
  if not tx.skips_proof {
    proved require if identical(after.matches, before.matches) {
      not promises.adds_risk(before, after, tx.now)
    }
  }
}

fn rules_on_requests(before: State, after: State, edit tx: saved_state.Tx) {
  kept_requests =
    tx.keeps_rule("a household only asks for itself", rules.requests_are_own(before, after, tx))
  proved require kept_requests
}

fn rules_on_plans(before: State, after: State, edit tx: saved_state.Tx) {
  kept_plans = tx.keeps_rule(
    "only a child's parents make their plan",
    rules.plans_are_by_parents(before, after, tx),
  )
  proved require kept_plans

  kept_plan_or_seat = tx.keeps_rule(
    "a child never has both a plan and a seat",
    rules.plans_exclude_seats(before, after),
  )
  proved require kept_plan_or_seat
}

fn rules_on_being_told(before: State, after: State, edit tx: saved_state.Tx) {
  kept_told = tx.keeps_rule(
    "a family is told when its child loses a seat",
    rules.lost_seats_are_told(before, after, tx),
  )
  proved require kept_told

  kept_drivers_told = tx.keeps_rule(
    "a driver is told when someone else ends their offer",
    rules.ended_offers_are_told(before, after, tx),
  )
  proved require kept_drivers_told

  kept_meeting_places = tx.keeps_rule(
    "a family is told when its child's meeting place changes",
    rules.meeting_places_are_told(before, after, tx),
  )
  proved require kept_meeting_places

  kept_requests_told = tx.keeps_rule(
    "a family is told when someone else ends its request",
    rules.ended_requests_are_told(before, after, tx),
  )
  proved require kept_requests_told

  kept_plans_told = tx.keeps_rule(
    "a family is told when someone else ends its child's plan",
    rules.ended_plans_are_told(before, after, tx),
  )
  proved require kept_plans_told
}

fn rules_on_ending_notices(before: State, after: State, edit tx: saved_state.Tx) {
  kept_own_meeting_places = tx.keeps_rule(
    "no notice stays to say where to meet a car that a family has left",
    rules.meeting_places_go_with_rides(before, after),
  )
  proved require kept_own_meeting_places

  tx.guard_rule(
    "the notices of an offer and its seats go when it ends",
    rules.offers_take_their_notices(before, after),
  )

  kept_notices = tx.keeps_rule(
    "others only remove the notices about an offer that has ended",
    rules.notices_are_removed_by_parents(before, after, tx),
  )
  proved require kept_notices

  kept_lost_rides = tx.keeps_rule(
    "the notice of a lost ride stays until it's dismissed or out of date",
    rules.lost_ride_notices_stay(before, after),
  )
  proved require kept_lost_rides
}
