// Offering spare seats to a match, and taking one for a child.
import calls { Edit, Seen }
import server/backend { Tx, User }
import ../share/wording
import ./access { Parent, household_of }
import ./car { Car, Passenger, PickupNote, SeatCount }
import ./carpool
import ./checks { check_is_not_over, check_is_open, check_plays_in, open_as_seen, open_match }
import ./matches { Fixture }
import ./notices/endings
import ./notices/topics { notice_key }
import ./outings
import ./overbooking
import ./promises
import ./requests
import ./rows { Match }
import ./shortages
import ./state { State }

// What a driver fills in.
pub data Offer { seats: SeatCount = 2, note: PickupNote = "" }

// ## For a driver

export mutation offer(
  user: User,
  edit db: State,
  edit tx: Tx,
  seen: Seen<Fixture>,
  offered: Offer,
) {
  claim succeeds == may_offer(old db, user, old tx.now, seen.value)
  claim if succeeds and (old db).parents.row(user.id) is some(household_id) {
    db.cars.row((seen.value.id, household_id)) == Car { seats: offered.seats, note: offered.note }
  }

  (parent, match_id) = (access.parent(db, user), seen.value.id)
  game = open_match(db, user, seen, tx.now)
  check_can_offer(db, parent, match_id, game)
  if is_driving(db, parent, match_id) {
    fail calls.invalid("You've already offered seats to this match.")
  }

  if is_riding(db, parent, match_id) {
    fail calls.invalid("Your child has a seat in another car. Give that back first.")
  }

  db.cars.insert((match_id, parent.household_id), Car { seats: offered.seats, note: offered.note })
  proof promises.ignores_own_car(old db, db, match_id, parent.household_id)
  requests.drop_if_met(edit db, parent, match_id, game)
  requests.announce_offer(edit db, parent.household_id, match_id, game, tx.now)
  endings.after_offer(edit db, match_id, parent.household_id)
}

export mutation change_offer(
  user: User,
  edit db: State,
  edit tx: Tx,
  match_id: Text,
  offered: Edit<Offer>,
) -> Offer {
  parent = access.parent(db, user)
  saved = parent.own_car(db, match_id) else fail withdrawn()
  game = access.one_match(db, access.member(user), match_id)
  check_is_open(game, tx.now)
  typed = offered.over(Offer { seats: saved.seats, note: saved.note })
  if typed.seats > saved.seats { check_can_offer(db, parent, match_id, game) }
  changed = saved.with_offer(typed.seats, typed.note)
  db.cars.put((match_id, parent.household_id), changed)
  proof promises.ignores_own_car(old db, db, match_id, parent.household_id)
  if changed.note != saved.note {
    carpool.announce_meeting_place(edit db, match_id, parent.household_id, changed, tx.now)
  }

  typed
}

// `riders` are the ids of the children that the driver saw in their car, so that they can't strand
// one who has just got in without knowing it.
export mutation withdraw(
  user: User,
  edit db: State,
  edit tx: Tx,
  match_id: Text,
  riders: Seen<List<Text>>,
) {
  parent = access.parent(db, user)
  saved = parent.own_car(db, match_id) else fail withdrawn()
  check_is_not_over(access.one_match(db, access.member(user), match_id), tx.now)
  riders.check_unchanged(
    saved.passengers.map(passenger => passenger.child_id),
    "Your passengers have changed. Have a look before you withdraw.",
  )

  carpool.remove_car(edit db, match_id, parent.household_id, :withdrawn, tx.now)
}

// ## For a passenger's parent

// Changes are made one at a time, so of two who ask for the last seat, the second finds it taken.
export mutation take_seat(
  user: User,
  edit db: State,
  edit tx: Tx,
  seen: Seen<Fixture>,
  driver_id: Text,
  child_id: Text,
) {
  // It's only refused for a reason that the rules give, and otherwise the child has the seat.
  claim succeeds == may_take_seat(old db, user, old tx.now, seen.value, driver_id, child_id)
  claim if succeeds and (old db).parents.row(user.id) is some(household_id) {
    (old db).cars.row((seen.value.id, driver_id)) is some(was)
      and db.cars.row((seen.value.id, driver_id)) is some(saved)
      and saved.seats == was.seats
      and saved.note == was.note
      and saved.passengers == was.passengers + [Passenger { household_id, child_id }]
      and db.cars.differs_only_at(old db.cars, (seen.value.id, driver_id))
  }

  // The proofs of `State.rules` rest on this too, since they can't always look inside.
  claim if succeeds and db.parents.row(user.id) is some(household_id) {
    not promises.lacks_driver(db, seen.value.id, driver_id)
      and db.notices.row(notice_key(household_id, seen.value.id, :ride(child_id))) is none
  }

  (parent, match_id) = (access.parent(db, user), seen.value.id)
  child = parent.child(db, child_id)
  game = open_match(db, user, seen, tx.now)
  check_plays_in(parent, child, game)
  name = parent.open(child.name)
  if db.plans.get((parent.household_id, child_id, match_id)) is some(made) {
    fail calls.invalid("{name} is marked “{made.label}”. Clear that plan first.")
  }

  if db.driver_of(match_id, child_id) is not none {
    fail calls.invalid("{name} already has a seat.")
  }

  if is_driving(db, parent, match_id) {
    fail calls.invalid("You're driving to this match yourself. Withdraw your offer first.")
  }

  saved = db.cars.get((match_id, driver_id)) else fail withdrawn()
  if overbooking.is_overbooked(db, match_id, driver_id) {
    fail calls.invalid("That family may be unable to drive, so its seats can't be taken.")
  }

  passenger = Passenger { household_id: parent.household_id, child_id }
  db.cars.put((match_id, driver_id), saved.with_passenger(passenger))
  proof promises.ignores_own_car(old db, db, match_id, driver_id)
  endings.after_getting_in(edit db, match_id, driver_id, saved, passenger)
  requests.drop_if_met(edit db, parent, match_id, game)
  carpool.tell_driver(edit db, match_id, driver_id, passenger, "taken", tx.now)
}

export mutation give_back(
  user: User,
  edit db: State,
  edit tx: Tx,
  match_id: Text,
  driver_id: Text,
  child_id: Text,
) {
  claim succeeds == may_give_back(old db, user, old tx.now, match_id, driver_id, child_id)
  claim if succeeds and db.parents.row(user.id) is some(household_id) {
    db.cars.row((match_id, driver_id)) is some(saved)
      and not saved.passengers.has(Passenger { household_id, child_id })
  }

  passenger = Passenger { household_id: access.parent(db, user).household_id, child_id }
  if db.cars.get((match_id, driver_id))?.passengers.has(passenger) != true {
    fail calls.not_found("Your child no longer has that seat.")
  }

  check_is_not_over(access.one_match(db, access.member(user), match_id), tx.now)
  carpool.unseat(edit db, match_id, driver_id, passenger, tx.now)
}

// ## Checks

fn check_can_offer(db: State, parent: Parent, match_id: Str, game: Match) {
  if not parent.has_player_in(db, game.team_id) {
    fail calls.forbidden("You can only offer seats to your own children's matches.")
  }

  if overbooking.is_overbooked(db, match_id, parent.household_id) {
    rivals = overbooking.rivals(db, parent, match_id)
    if rivals.is_empty() { fail calls.invalid(lack_of_drivers(db, parent, game)) }
    others = matches.titles(db, rivals)
    fail calls.invalid(
      "You don't have enough drivers, since you've also offered seats to {others}."
    )
  }
}

// It names the day if a set one has a part in this.
fn lack_of_drivers(db: State, parent: Parent, game: Match) -> Text {
  (id, dates) = (parent.household_id, overbooking.trip_dates(game))
  if dates.any(date => db.driver_days.has((id, date)))
      and dates.first_where(date => db.drivers_on(id, date) == 0) is some(without) {
    return "Your household has no drivers on {wording.long_date(without)}."
  }

  "Your household has no drivers."
}

fn is_driving(db: State, parent: Parent, match_id: Str) -> Bool {
  parent.own_car(db, match_id) is not none
}

fn is_riding(db: State, parent: Parent, match_id: Str) -> Bool {
  claim result == rides_with_others(db, parent.household_id, match_id)

  db.cars.keys_in(:under(match_id)).any(key => {
    db.cars.get((match_id, key.1)) is some(other) and other.carries(parent.household_id)
  })
}

fn withdrawn() -> calls.CallError { calls.not_found("That offer has been withdrawn.") }

// ## What the claims mean

spec fn may_offer(db: State, user: User, now: Moment, seen: Fixture) -> Bool {
  household_of(db, user) is some(household_id)
    and open_as_seen(db, now, seen) is some(game)
    and (any child_id: Text { outings.plays_in(db, household_id, child_id, game) })
    and shortages.drivers_at(db, household_id, game.starts - 1m * game.travel_minutes) != 0
    and not promises.lacks_driver(db, seen.id, household_id)
    and db.cars.row((seen.id, household_id)) is none
    and not rides_with_others(db, household_id, seen.id)
}

spec fn rides_with_others(db: State, household_id: Str, match_id: Str) -> Bool {
  any driver_id: Text {
    db.cars.row((match_id, driver_id)) is some(other)
      and any it in other.passengers { it.household_id == household_id }
  }
}

spec fn may_take_seat(
  db: State,
  user: User,
  now: Moment,
  seen: Fixture,
  driver_id: Str,
  child_id: Str,
) -> Bool {
  household_of(db, user) is some(household_id)
    and open_as_seen(db, now, seen) is some(game)
    and outings.plays_in(db, household_id, child_id, game)
    and not db.has_seat(seen.id, child_id)
    and not db.has_plan(household_id, child_id, seen.id)
    and db.cars.row((seen.id, household_id)) is none
    and db.cars.row((seen.id, driver_id)) is some(offered)
    and offered.passengers.size < offered.seats
    and not promises.lacks_driver(db, seen.id, driver_id)
}

spec fn may_give_back(
  db: State,
  user: User,
  now: Moment,
  match_id: Str,
  driver_id: Str,
  child_id: Str,
) -> Bool {
  household_of(db, user) is some(household_id)
    and db.matches.row(match_id) is some(game)
    and now < game.ends
    and db.cars.row((match_id, driver_id)) is some(saved)
    and saved.passengers.has(Passenger { household_id, child_id })
}
