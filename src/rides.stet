// Offering spare seats to a match, and taking one for a child.
import calls { Edit, Seen }
import server/backend { Tx, User }
import ./access { Parent }
import ./car { Car, Passenger, PickupNote, SeatCount }
import ./carpool
import ./matches { Fixture }
import ./notices
import ./requests
import ./rows { Match }
import ./state { State }

// What a driver fills in.
pub data Offer { seats: SeatCount = 2, note: PickupNote = "" }

// ## For a driver

export mutation offer(
  user: User,
  edit db: State,
  edit tx: Tx,
  seen: Seen<Fixture>,
  offered: Offer,
) {
  (parent, match_id) = (access.parent(db, user), seen.value.id)
  game = open_match(db, user, seen, tx.now)
  if not parent.has_player_in(db, game.team_id) {
    fail calls.forbidden("You can only offer seats to your own children's matches.")
  }

  if parent.household(db).drivers == 0 { fail calls.invalid("Your household has no drivers.") }
  if is_driving(db, parent, match_id) {
    fail calls.invalid("You've already offered seats to this match.")
  }

  if db.cars.all().under(match_id).values().any(other => other.carries(parent.household_id)) {
    fail calls.invalid("Your child has a seat in another car. Give that back first.")
  }

  db.cars.insert((match_id, parent.household_id), Car { seats: offered.seats, note: offered.note })
  db.notices.remove((parent.household_id, match_id, notices.about_own_offer))
  requests.drop_if_met(edit db, parent, match_id, game)
  requests.announce_offer(edit db, parent.household_id, match_id, game, tx.now)
}

export mutation change_offer(
  user: User,
  edit db: State,
  edit tx: Tx,
  match_id: Text,
  offered: Edit<Offer>,
) -> Offer {
  parent = access.parent(db, user)
  saved = parent.own_car(db, match_id) else fail withdrawn()
  check_is_open(access.one_match(db, access.member(user), match_id), tx.now)
  typed = offered.over(Offer { seats: saved.seats, note: saved.note })
  db.cars.put((match_id, parent.household_id), saved.with_offer(typed.seats, typed.note))
  typed
}

// `riders` are the ids of the children that the driver saw in their car, so that they can't strand
// one who has just got in without knowing it.
export mutation withdraw(
  user: User,
  edit db: State,
  edit tx: Tx,
  match_id: Text,
  riders: Seen<List<Text>>,
) {
  parent = access.parent(db, user)
  saved = parent.own_car(db, match_id) else fail withdrawn()
  check_is_not_over(access.one_match(db, access.member(user), match_id), tx.now)
  riders.check_unchanged(
    saved.passengers.map(passenger => passenger.child_id),
    "Your passengers have changed. Have a look before you withdraw.",
  )

  carpool.remove_car(edit db, match_id, parent.household_id, :withdrawn, tx.now)
}

// ## For a passenger's parent

// Changes are made one at a time, so of two who ask for the last seat, the second finds it taken.
export mutation take_seat(
  user: User,
  edit db: State,
  edit tx: Tx,
  seen: Seen<Fixture>,
  driver_id: Text,
  child_id: Text,
) {
  (parent, match_id) = (access.parent(db, user), seen.value.id)
  child = parent.child(db, child_id)
  game = open_match(db, user, seen, tx.now)
  name = parent.open(child.name)
  if not child.team_ids.has(game.team_id) {
    fail calls.invalid("{name} doesn't play in that team.")
  }

  if db.driver_of(match_id, child_id) is not none {
    fail calls.invalid("{name} already has a seat.")
  }

  if is_driving(db, parent, match_id) {
    fail calls.invalid("You're driving to this match yourself. Withdraw your offer first.")
  }

  saved = db.cars.get((match_id, driver_id)) else fail withdrawn()
  passenger = Passenger { household_id: parent.household_id, child_id }
  db.cars.put((match_id, driver_id), saved.with_passenger(passenger))
  db.notices.remove((parent.household_id, match_id, child_id))
  requests.drop_if_met(edit db, parent, match_id, game)
  carpool.tell_driver(edit db, match_id, driver_id, passenger, "taken", tx.now)
}

export mutation give_back(
  user: User,
  edit db: State,
  edit tx: Tx,
  match_id: Text,
  driver_id: Text,
  child_id: Text,
) {
  passenger = Passenger { household_id: access.parent(db, user).household_id, child_id }
  if db.cars.get((match_id, driver_id))?.passengers.has(passenger) != true {
    fail calls.not_found("Your child no longer has that seat.")
  }

  check_is_not_over(access.one_match(db, access.member(user), match_id), tx.now)
  carpool.unseat(edit db, match_id, driver_id, passenger, tx.now)
}

// ## Checks

// The match that the person saw, if seats to it can still be offered and taken.
pub fn open_match(db: State, user: User, seen: Seen<Fixture>, now: Moment) -> Match {
  game = access.one_match(db, access.member(user), seen.value.id)
  check_is_open(game, now)
  seen.check_unchanged(
    matches.fixture_of(db, seen.value.id, game),
    "The coach has just changed this match. Have a look, and try again.",
  )

  game
}

fn check_is_open(game: Match, now: Moment) {
  if game.is_canceled { fail calls.invalid("That match has been canceled.") }
  if game.phase(now) is not :upcoming {
    fail calls.invalid("It's past the time to leave for that match.")
  }
}

fn check_is_not_over(game: Match, now: Moment) {
  if game.phase(now) is :over { fail calls.invalid("That match is over.") }
}

fn is_driving(db: State, parent: Parent, match_id: Str) -> Bool {
  parent.own_car(db, match_id) is not none
}

fn withdrawn() -> calls.CallError { calls.not_found("That offer has been withdrawn.") }
