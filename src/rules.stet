// What each of the rules in state.stet means, in the same order. A rule compares the saved data
// before a change with what it would be after. Each subject ends with its `State.invariants`.
import server/private_rows { Private }
import server/saved_state { Tx }
import ./car { Passenger }
import ./club_time
import ./notices/telling
import ./notices/topics { NoticeKey, Topic, notice_key, topic_of }
import ./overbooking
import ./roles { Role }
import ./rows { PlanKey }
import ./state { State }

fn is_by_staff(tx: Tx) -> Bool { tx.role >= Role.staff.rank() }

fn is_by_coach(db: State, tx: Tx, team_id: Str) -> Bool {
  is_by_staff(tx) or (db.teams.get(team_id) is some(team) and team.coach_ids.has(tx.user_id))
}

fn is_by_parent(db: State, tx: Tx, household_id: Str) -> Bool {
  db.parents.get(tx.user_id) == household_id
}

// ## The club

pub fn names_are_own(before: State, after: State, tx: Tx) -> Bool {
  is_by_staff(tx) or after.names.all_changes(before.names, (id, _, _) => id == tx.user_id)
}

pub fn teams_are_by_staff(before: State, after: State, tx: Tx) -> Bool {
  is_by_staff(tx) or after.teams.all_changes(before.teams, (_, _, _) => false)
}

// ## Matches

pub fn matches_are_by_coaches(before: State, after: State, tx: Tx) -> Bool {
  after.matches.all_changes(before.matches, (_, old_game, new_game) => {
    (old_game is not some(was) or is_by_coach(before, tx, was.team_id))
      and (new_game is not some(game) or is_by_coach(before, tx, game.team_id))
  })
}

pub fn played_matches_stay(before: State, after: State, tx: Tx) -> Bool {
  after.matches.all_old_rows(before.matches, game => tx.now < game.ends)
}

// Deleting a match saves its times, and nothing else writes or removes those.
pub fn deleted_matches_keep_times(before: State, after: State) -> Bool {
  are_saved = after.matches.all_changes(before.matches, (id, old_game, new_game) => {
    was = old_game else return true
    new_game is not none
      or (after.deleted_matches.get(id) is some(kept)
        and kept.starts == was.starts
        and kept.ends == was.ends)
  })

  are_saved
    and after.deleted_matches.all_changes(
      before.deleted_matches,
      (id, _, _) => before.matches.has(id) and not after.matches.has(id),
    )
}

// A reference takes two tests, since it can be broken from either end.
pub fn matches_have_teams(before: State, after: State) -> Bool {
  State { teams, matches, .. } = after
  matches.all_new_values(before.matches, game => game.team_id, id => teams.has(id))
    and teams.all_changes(
      before.teams,
      (id, _, _) => teams.has(id) or matches.count_by(it => it.team, id) == 0,
    )
}

// ## Households

pub fn households_are_by_parents(before: State, after: State, tx: Tx) -> Bool {
  own_households = after.households.all_changes(before.households, (id, was, _) => {
    is_by_parent(before, tx, id) or (was is none and is_by_parent(after, tx, id))
  })

  own_children =
    after.children.all_changes(before.children, (key, _, _) => is_by_parent(before, tx, key.0))
  own_households and own_children
}

pub fn days_are_by_parents(before: State, after: State, tx: Tx) -> Bool {
  after.driver_days.all_changes(before.driver_days, (key, _, _) => is_by_parent(before, tx, key.0))
}

pub fn parents_are_invited(before: State, after: State, tx: Tx) -> Bool {
  own_invitations = after.invitations.all_changes(before.invitations, (id, _, invitation) => {
    is_by_parent(before, tx, id)
      or (invitation is none and (is_by_parent(after, tx, id) or is_by_staff(tx)))
  })

  own_invitations and after.parents.all_changes(before.parents, (user_id, left, joined) => {
    (left is not some(old_id) or is_by_parent(before, tx, old_id))
      and (joined is not some(new_id)
        or (user_id == tx.user_id and is_open(before, after, tx, new_id)))
  })
}

// A household is open to the one who starts it, and to someone who uses up its invitation.
fn is_open(before: State, after: State, tx: Tx, household_id: Str) -> Bool {
  if not before.households.has(household_id) { return true }
  before.invitations.get(household_id) is some(invitation)
    and tx.now < invitation.expires
    and not after.invitations.has(household_id)
}

pub fn feeds_are_own(before: State, after: State, tx: Tx) -> Bool {
  after.feeds.all_changes(before.feeds, (user_id, _, code) => code is none or user_id == tx.user_id)
}

pub fn days_have_households(before: State, after: State) -> Bool {
  State { households, driver_days, .. } = after
  driver_days.all_changes(
    before.driver_days,
    (key, _, drivers) => drivers is none or households.has(key.0),
  )
    and households.all_changes(
      before.households,
      (id, _, _) => households.has(id) or driver_days.count_under(id) == 0,
    )
}

pub fn children_have_teams(before: State, after: State) -> Bool {
  State { teams, children, .. } = after
  children.all_new_values(
    before.children,
    child => child.team_ids,
    ids => ids.all(id => teams.has(id)),
  )
    and teams.all_changes(
      before.teams,
      (id, _, _) => teams.has(id) or children.count_by(it => it.team, id) == 0,
    )
}

// ## Offers and seats

pub fn offers_are_by_drivers(before: State, after: State, tx: Tx) -> Bool {
  after.cars.all_changes(before.cars, (key, old_car, new_car) => {
    (match_id, driver_id) = key
    if is_by_parent(before, tx, driver_id) { return true }

    now_offered = new_car else return may_end_rides(before, tx, match_id)
    old_car is some(was) and was.seats == now_offered.seats and was.note == now_offered.note
  })
}

// A coach ends rides by canceling or moving the match, and staff by disabling the driver.
fn may_end_rides(db: State, tx: Tx, match_id: Str) -> Bool {
  is_by_staff(tx) or (db.matches.get(match_id) is some(game) and is_by_coach(db, tx, game.team_id))
}

// For as long as a car is on offer, each passenger gets in and out by their own parents.
pub fn seats_are_by_parents(before: State, after: State, tx: Tx) -> Bool {
  after.cars.all_changes(before.cars, (_, old_car, new_car) => {
    now_offered = new_car else return true
    was = old_car else return now_offered.passengers.is_empty()
    now_offered.passengers.all(
      it => was.passengers.has(it) or is_by_parent(before, tx, it.household_id)
    )
      and was.passengers.all(
        it => now_offered.passengers.has(it) or is_by_parent(before, tx, it.household_id)
      )
  })
}

pub fn seats_are_to_own_matches_in_time(before: State, after: State, tx: Tx) -> Bool {
  after.cars.all_changes(before.cars, (key, old_car, new_car) => {
    now_offered = new_car else return true
    was = old_car else return is_open_for_rides(after, tx, key.0)
    now_offered.passengers.all(
      it => was.passengers.has(it)
        or (is_open_for_rides(after, tx, key.0) and plays_in(after, it, key.0))
    )
  })
}

fn is_open_for_rides(db: State, tx: Tx, match_id: Str) -> Bool {
  db.matches.get(match_id) is some(game)
    and not game.is_canceled
    and tx.now < game.starts - 1m * game.travel_minutes
}

fn plays_in(db: State, passenger: Passenger, match_id: Str) -> Bool {
  db.children.get((passenger.household_id, passenger.child_id)) is some(child)
    and db.matches.get(match_id) is some(game)
    and child.team_ids.has(game.team_id)
}

// Seats that are on offer already may stand, since others count on them.
pub fn new_seats_are_from_team_drivers(before: State, after: State) -> Bool {
  after.cars.all_changes(before.cars, (key, old_car, new_car) => {
    (match_id, driver_id) = key
    now_offered = new_car else return true
    if old_car is some(was) and now_offered.seats <= was.seats { return true }

    after.matches.get(match_id) is some(game)
      and after.drivers_on(driver_id, club_time.date_of(game.leaves_at())) != 0
      and after.children_of(driver_id).any(((_, child)) => child.team_ids.has(game.team_id))
  })
}

// No family counts on a car to a match that's off, or on one from a household that has gone.
pub fn cars_are_real(before: State, after: State) -> Bool {
  State { cars, matches, households, .. } = after
  cars.all_changes(
    before.cars,
    (key, _, offered) => offered is none or (is_on(after, key.0) and households.has(key.1)),
  )
    and matches.all_changes(
      before.matches,
      (id, _, _) => is_on(after, id) or cars.count_under(id) == 0,
    )
    and households.all_changes(
      before.households,
      (id, _, _) => households.has(id) or cars.count_by(it => it.driver, id) == 0,
    )
}

fn is_on(db: State, match_id: Str) -> Bool { db.matches.get(match_id)?.is_canceled == false }

// No seat is held by a child who has been removed, or has left that team.
pub fn passengers_are_players(before: State, after: State) -> Bool {
  State { cars, children, .. } = after
  cars.all_changes(before.cars, (key, _, offered) => {
    offered is not some(it) or it.passengers.all(passenger => plays_in(after, passenger, key.0))
  })
    and children.all_changes(before.children, (key, _, _) => {
      passenger = Passenger { household_id: key.0, child_id: key.1 }
      cars
        .all_with_key(it => it.passenger, key.1)
        .keys()
        .all(((match_id, _)) => plays_in(after, passenger, match_id))
    })
}

// The index of seats only compares one car with another.
pub fn passengers_are_distinct(before: State, after: State) -> Bool {
  after.cars.all_new_values(
    before.cars,
    offered => offered.passengers.map(it => it.child_id),
    child_ids => Set.of(child_ids).size == child_ids.size,
  )
}

// ## Overbooking

pub fn overbooked_cars_take_no_more(before: State, after: State) -> Bool {
  after.cars.all_changes(before.cars, (key, old_car, new_car) => {
    now_offered = new_car else return true
    if old_car is some(was)
        and now_offered.seats <= was.seats
        and now_offered.passengers.all(it => was.passengers.has(it)) {
      return true
    }

    after.matches.has(key.0) and not overbooking.is_overbooked(after, key.0, key.1)
  })
}

pub fn promised_drivers_stay(before: State, after: State, tx: Tx) -> Bool {
  usual_stay = after.households.all_changes(
    before.households,
    (id, old_household, new_household) => {
      (some(was), some(household)) = (old_household, new_household) else return true
      household.drivers >= was.drivers or overbooking.matches_at_risk(after, id, tx.now).is_empty()
    },
  )

  usual_stay and after.driver_days.all_changes(before.driver_days, (key, _, _) => {
    (id, date) = key
    if not before.households.has(id) or not after.households.has(id) { return true }
    after.drivers_on(id, date) >= before.drivers_on(id, date)
      or overbooking.matches_at_risk(after, id, tx.now, on: date).is_empty()
  })
}

// ## Requests

pub fn requests_are_own(before: State, after: State, tx: Tx) -> Bool {
  after.requests.all_changes(before.requests, (key, _, asked) => {
    is_by_parent(before, tx, key.1) or (asked is none and may_end_rides(before, tx, key.0))
  })
}

// ## Plans

pub fn plans_are_by_parents(before: State, after: State, tx: Tx) -> Bool {
  after.plans.all_changes(before.plans, (key, _, made) => {
    (household_id, _, match_id) = key
    is_by_parent(before, tx, household_id)
      or (made is none
        and before.matches.get(match_id) is some(game)
        and is_by_coach(before, tx, game.team_id))
  })
}

// This can be broken from either end, by a new plan or by a new passenger.
pub fn plans_exclude_seats(before: State, after: State) -> Bool {
  are_unseated = after.plans.all_changes(before.plans, (key, _, made) => {
    (household_id, child_id, match_id) = key
    made is none or after.cars.keys_in(:under(match_id)).all(car_key => {
      after.cars.get(car_key)?.passengers.has(Passenger { household_id, child_id }) != true
    })
  })

  are_unseated and after.cars.all_changes(before.cars, (key, old_car, new_car) => {
    now_offered = new_car else return true
    now_offered.passengers.all(
      it => old_car?.passengers.has(it) == true
        or not after.plans.has((it.household_id, it.child_id, key.0))
    )
  })
}

// No plan outlasts its match, its child or the child's place in that team.
pub fn plans_are_for_players(before: State, after: State) -> Bool {
  State { plans, children, matches, .. } = after
  plans.all_changes(before.plans, (key, _, made) => made is none or is_for_player(after, key))
    and children.all_changes(
      before.children,
      (key, _, _) => plans.keys_in(:under(key)).all(it => is_for_player(after, it)),
    )
    and matches.all_changes(
      before.matches,
      (id, _, _) => matches.has(id) or plans.count_by(it => it.game, id) == 0,
    )
}

fn is_for_player(db: State, plan_key: PlanKey) -> Bool {
  (household_id, child_id, match_id) = plan_key
  plays_in(db, Passenger { household_id, child_id }, match_id)
}

// ## Being told

// That the notice is there is enough, since taking a seat removes any earlier one.
pub fn lost_seats_are_told(before: State, after: State, tx: Tx) -> Bool {
  after.cars.all_changes(before.cars, (key, old_car, new_car) => {
    (match_id, _) = key
    was = old_car else return true
    if new_car is some(now_offered) {
      return now_offered.passengers.all(
        it => was.passengers.has(it)
          or not has_notice(after, it.household_id, match_id, :ride(it.child_id))
      )
    }

    (before.matches.get(match_id) is some(game) and game.ends <= tx.now)
      or was.passengers.all(
        it => is_by_parent(before, tx, it.household_id)
          or has_notice(after, it.household_id, match_id, :ride(it.child_id))
      )
  })
}

// As with a seat, making an offer removes the notice about any earlier one.
pub fn ended_offers_are_told(before: State, after: State, tx: Tx) -> Bool {
  after.cars.all_changes(before.cars, (key, old_car, new_car) => {
    (match_id, driver_id) = key
    is_told = has_notice(after, driver_id, match_id, :own_offer)
    if new_car is not none { return old_car is not none or not is_told }

    is_told
      or is_by_parent(before, tx, driver_id)
      or (before.matches.get(match_id) is some(game) and game.ends <= tx.now)
  })
}

// The notice has to be about this very change, so an unread one of an earlier place won't do.
pub fn meeting_places_are_told(before: State, after: State, tx: Tx) -> Bool {
  after.cars.all_changes(before.cars, (key, old_car, new_car) => {
    (match_id, driver_id) = key
    (some(was), some(now_offered)) = (old_car, new_car) else return true
    if now_offered.note == was.note { return true }

    news = telling.new_meeting_place(after, match_id, driver_id, now_offered.note, tx.now)
    now_offered.passengers.all(it => {
      after.notices.get(notice_key(it.household_id, match_id, :meeting_place(driver_id)))
        == Private(it.household_id, news)
    })
  })
}

// As with a seat, asking removes the notice about any earlier request.
pub fn ended_requests_are_told(before: State, after: State, tx: Tx) -> Bool {
  after.requests.all_changes(before.requests, (key, _, asked) => {
    (match_id, household_id) = key
    is_told = has_notice(after, household_id, match_id, :own_request)
    if asked is not none { return not is_told }

    is_told or is_by_parent(before, tx, household_id)
  })
}

// As with a seat, making a plan removes the notice about any earlier one.
pub fn ended_plans_are_told(before: State, after: State, tx: Tx) -> Bool {
  after.plans.all_changes(before.plans, (key, _, made) => {
    (household_id, child_id, match_id) = key
    is_told = has_notice(after, household_id, match_id, :plan(child_id))
    if made is not none { return not is_told }

    is_told or is_by_parent(before, tx, household_id) or not after.matches.has(match_id)
  })
}

fn has_notice(db: State, household_id: Str, match_id: Str, topic: Topic) -> Bool {
  db.notices.has(notice_key(household_id, match_id, topic))
}

// ## Ending notices

// This can be broken from either end, by a child who leaves a car or by a new notice.
pub fn meeting_places_go_with_rides(before: State, after: State) -> Bool {
  have_gone = after.cars.all_changes(before.cars, (key, old_car, new_car) => {
    (match_id, driver_id) = key
    was = old_car else return true
    was.passengers.all(
      it => new_car?.carries(it.household_id) == true
        or not has_notice(after, it.household_id, match_id, :meeting_place(driver_id))
    )
  })

  have_gone and after.notices.all_changes(before.notices, (key, old_notice, _) => {
    (household_id, match_id, _) = key
    :meeting_place(driver_id) = topic_of(before, key) else return true
    old_notice is not none or after.cars.get((match_id, driver_id))?.carries(household_id) == true
  })
}

pub fn offers_take_their_notices(before: State, after: State) -> Bool {
  after.cars.all_changes(before.cars, (key, _, offered) => {
    offered is not none or after.notices.count_by(it => it.car, key) == 0
  })
}

pub fn notices_are_removed_by_parents(before: State, after: State, tx: Tx) -> Bool {
  after.notices.all_changes(before.notices, (key, _, notice) => {
    (household_id, _, _) = key
    notice is not none
      or is_by_parent(before, tx, household_id)
      or is_about_ended_offer(before, after, key)
  })
}

// It's of that car's meeting place, or of the other family when either one's offer has ended.
pub fn is_about_ended_offer(before: State, after: State, key: NoticeKey) -> Bool {
  (household_id, match_id, _) = key
  match topic_of(before, key) {
    :meeting_place(driver_id) => has_ended(before, after, (match_id, driver_id))
    :family(other_id) => has_ended(before, after, (match_id, other_id))
      or has_ended(before, after, (match_id, household_id))
    else => false
  }
}

fn has_ended(before: State, after: State, car_key: (Text, Text)) -> Bool {
  before.cars.has(car_key) and not after.cars.has(car_key)
}

// It goes when the child gets another seat or is removed, or when a parent dismisses it.
pub fn lost_ride_notices_stay(before: State, after: State) -> Bool {
  after.notices.all_changes(before.notices, (key, old_notice, new_notice) => {
    (household_id, match_id, _) = key
    if old_notice is none { return true }
    :ride(child_id) = topic_of(before, key) else return true

    // It's only rewritten for a newer loss, or to time a match that the first release deleted.
    if new_notice is not none {
      return before.driver_of(match_id, child_id) is not none or before.times_of(match_id) is none
    }

    after.driver_of(match_id, child_id) is not none
      or not after.children.has((household_id, child_id))
      or is_dismissal(before, after, key)
  })
}

// A rule can't see which call made a change. So it knows a dismissal by its shape: one notice is
// removed, and nothing else happens that could have taken that along.
fn is_dismissal(before: State, after: State, dismissed: NoticeKey) -> Bool {
  after.notices.all_changes(
    before.notices,
    (key, _, notice) => notice is not none or key == dismissed,
  ) and edits_only_notices(before, after)
}

// It names every table, so that a new one won't compile until it's compared here too.
fn edits_only_notices(before: State, after: State) -> Bool {
  State {
    names,
    teams,
    matches,
    deleted_matches,
    households,
    driver_days,
    parents,
    children,
    invitations,
    feeds,
    cars,
    requests,
    plans,
    notices: _,
  } = after

  names.all_changes(before.names, (_, _, _) => false)
    and teams.all_changes(before.teams, (_, _, _) => false)
    and matches.all_changes(before.matches, (_, _, _) => false)
    and deleted_matches.all_changes(before.deleted_matches, (_, _, _) => false)
    and households.all_changes(before.households, (_, _, _) => false)
    and driver_days.all_changes(before.driver_days, (_, _, _) => false)
    and parents.all_changes(before.parents, (_, _, _) => false)
    and children.all_changes(before.children, (_, _, _) => false)
    and invitations.all_changes(before.invitations, (_, _, _) => false)
    and feeds.all_changes(before.feeds, (_, _, _) => false)
    and cars.all_changes(before.cars, (_, _, _) => false)
    and requests.all_changes(before.requests, (_, _, _) => false)
    and plans.all_changes(before.plans, (_, _, _) => false)
}
