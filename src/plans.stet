// A child's plan for one match: they aren't playing, or they make their own way there.
import calls { Seen }
import server/backend { Tx, User }
import ../share/plan { Plan }
import ./access { Parent, household_of }
import ./car { Passenger }
import ./carpool
import ./checks { check_is_as_seen, check_is_not_over, check_is_on, check_plays_in }
import ./club_time
import ./matches { Fixture }
import ./notices/endings
import ./notices/specs { keeps_notices }
import ./notices/telling
import ./notices/topics { NoticeKey, topic_of }
import ./outings
import ./requests
import ./rows { Match, PlanKey }
import ./state { State }

// `asked_about` is the household in whose car the page has said that the child loses a seat, so
// that a parent can't give back one that the other has just taken without knowing it.
export mutation make(
  user: User,
  edit db: State,
  edit tx: Tx,
  seen: Seen<Fixture>,
  child_id: Text,
  chosen: Plan,
  asked_about: Text?,
) {
  claim succeeds
    == (may_plan(old db, user, old tx.now, seen.value, child_id) and every driver_id: Text {
      if (old db).rides_with(seen.value.id, child_id, driver_id) { asked_about == driver_id }
    })

  claim if succeeds and db.parents.row(user.id) is some(household_id) {
    db.plans.row((household_id, child_id, seen.value.id)) == chosen
      and db.plans.differs_only_at(old db.plans, (household_id, child_id, seen.value.id))
  }

  // No car changes but the one that was asked about, and nobody else gets out of that.
  claim every key: (Text, Text) {
    identical(db.cars.row(key), (old db).cars.row(key))
      or (key.0 == seen.value.id and asked_about == key.1)
  }

  claim every driver_id: Text {
    every other_id: Text {
      if other_id != child_id and (old db).rides_with(seen.value.id, other_id, driver_id) {
        db.rides_with(seen.value.id, other_id, driver_id)
      }
    }
  }

  (parent, match_id) = (access.parent(db, user), seen.value.id)
  game = match_to_plan(db, user, parent, seen, child_id, tx.now)
  if db.driver_of(match_id, child_id) is some(driver_id) {
    if asked_about != driver_id {
      name = parent.child_name(db, child_id)
      seat = if asked_about is none { "a seat" } else { "another seat" }
      fail calls.invalid("{name} has just been given {seat}. Have a look, and try again.")
    }

    passenger = Passenger { household_id: parent.household_id, child_id }
    carpool.unseat(edit db, match_id, driver_id, passenger, tx.now)
  }

  save(edit db, parent, match_id, game, child_id, chosen)
}

// Saves the plan of a child who has no seat, and ends a request that's now met.
pub fn save(
  edit db: State,
  parent: Parent,
  match_id: Str,
  game: Match,
  child_id: Str,
  chosen: Plan,
) {
  db.plans.put((parent.household_id, child_id, match_id), chosen)
  endings.after_plan(edit db, match_id, parent.household_id, child_id)
  requests.drop_if_met(edit db, parent, match_id, game)
}

export mutation clear(
  user: User,
  edit db: State,
  edit tx: Tx,
  seen: Seen<Fixture>,
  child_id: Text,
) {
  claim succeeds == may_plan(old db, user, old tx.now, seen.value, child_id)
  claim if succeeds and db.parents.row(user.id) is some(household_id) {
    not db.has_plan(household_id, child_id, seen.value.id)
      and db.plans.differs_only_at(old db.plans, (household_id, child_id, seen.value.id))
  }

  // It brings back neither a seat nor a request.
  claim identical(db.cars, old db.cars) and identical(db.requests, old db.requests)

  parent = access.parent(db, user)
  _ = match_to_plan(db, user, parent, seen, child_id, tx.now)
  db.plans.remove((parent.household_id, child_id, seen.value.id))
}

// Unlike a seat, a plan can still be made once it's time to leave.
fn match_to_plan(
  db: State,
  user: User,
  parent: Parent,
  seen: Seen<Fixture>,
  child_id: Str,
  now: Moment,
) -> Match {
  child = parent.child(db, child_id)
  game = access.one_match(db, access.member(user), seen.value.id)
  check_is_on(game)
  check_is_not_over(game, now)
  check_is_as_seen(db, seen, game)
  check_plays_in(parent, child, game)
  game
}

// ## When a plan ends by itself

// Ends the plans that a coach's change has made out of date, and tells each household.
pub fn end_outdated(edit db: State, match_id: Str, was: Match, game: Match, now: Moment) {
  claim has_ended_outdated(db, old db, match_id, was, game)
  claim has_told_of_ended_plans(db, old db)
  claim keeps_notices(db, old db, :all)

  is_moved = club_time.date_of(game.starts) != club_time.date_of(was.starts)
  if not is_moved and game.place == was.place { return }

  reason = if is_moved { carpool.Reason.moved.text } else { "the match has a new place" }
  title = matches.title(db, was)
  keys = db.plans.all_with_key(it => it.game, match_id).keys()
  for done, key in keys {
    invariant every other: PlanKey {
      saved = (old db).plans.row(other)
      is_ended = keys[..done].has(other) and is_outdated(saved, was, game)
      db.plans.row(other) == if is_ended { none } else { saved }
    }

    invariant has_told_of_ended_plans(db, old db)
    invariant keeps_notices(db, old db, :all)

    made = db.plans.get(key) else continue
    if not is_moved and made is :not_playing { continue }

    (household_id, child_id, _) = key
    text = "is no longer marked “{made.label}” for {title}, because {reason}."
    notice = telling.about(game, now, text, follows_name: true)
    telling.tell(edit db, household_id, match_id, :plan(child_id), notice)
    db.plans.remove(key)
  }
}

pub fn drop_for_match(edit db: State, match_id: Str) {
  for key in db.plans.all_with_key(it => it.game, match_id).keys() {
    invariant every other: PlanKey {
      (_, _, of_match) = other
      db.plans.row(other) == (old db).plans.row(other)
        or (of_match == match_id and db.plans.row(other) is none)
    }

    db.plans.remove(key)
  }
}

// Drops a child's plans, but for those in the teams that they stay in.
pub fn drop_for_child(edit db: State, parent: Parent, child_id: Str, staying_in: [Text]) {
  for key in db.plans.keys_in(:under((parent.household_id, child_id))) {
    invariant every other: PlanKey {
      (household_id, _, _) = other
      db.plans.row(other) == (old db).plans.row(other)
        or (household_id == parent.household_id and db.plans.row(other) is none)
    }

    (_, _, match_id) = key
    if not staying_in.has(db.saved_match(match_id).team_id) { db.plans.remove(key) }
  }
}

// ## What the claims mean

// The child is the user's, and plays in this match. It's on, isn't over, and is as they saw it.
spec fn may_plan(db: State, user: User, now: Moment, seen: Fixture, child_id: Str) -> Bool {
  household_of(db, user) is some(household_id)
    and db.matches.row(seen.id) is some(game)
    and not game.is_canceled
    and now < game.ends
    and seen == matches.fixture_of(db, seen.id, game)
    and outings.plays_in(db, household_id, child_id, game)
}

// Another day ends both kinds of plan, and a new place ends only "Own way".
spec fn is_outdated(made: Plan?, was: Match, game: Match) -> Bool {
  club_time.date_of(game.starts) != club_time.date_of(was.starts)
    or (game.place != was.place and made == Plan.own_way)
}

pub spec fn has_ended_outdated(
  after: State,
  before: State,
  match_id: Str,
  was: Match,
  game: Match,
) -> Bool {
  every key: PlanKey {
    ((_, _, of_match), saved) = (key, before.plans.row(key))
    after.plans.row(key)
      == if of_match == match_id and is_outdated(saved, was, game) { none } else { saved }
  }
}

// Each plan that has gone has left a notice.
pub spec fn has_told_of_ended_plans(after: State, before: State) -> Bool {
  every key: NoticeKey {
    (household_id, match_id, _) = key
    if topic_of(before, key) is :plan(child_id)
        and before.has_plan(household_id, child_id, match_id)
        and not after.has_plan(household_id, child_id, match_id) {
      after.notices.row(key) is not none
    }
  }
}
