// Asking the team for a seat, when nobody has offered one.
import calls { Seen }
import server/backend { Tx, User }
import ./access { Parent, household_of }
import ./carpool { Reason }
import ./checks { open_as_seen, open_match }
import ./matches { Fixture }
import ./notices/endings
import ./notices/specs { keeps_notices }
import ./notices/telling
import ./notices/topics { notice_key }
import ./outings
import ./rows { Match }
import ./state { State }

// A teammate's family that's looking for seats.
pub data Request { key household_id: Text, family: Text, seats: Int }

export mutation ask(user: User, edit db: State, edit tx: Tx, seen: Seen<Fixture>) {
  // It's accepted exactly when the match is open and one of the household's children needs a seat.
  claim succeeds
    == (household_of(old db, user) is some(household_id)
      and open_as_seen(old db, old tx.now, seen.value) is some(game)
      and needs_seat(old db, household_id, seen.value.id, game))
  claim if succeeds and db.parents.row(user.id) is some(household_id) {
    db.requests.row((seen.value.id, household_id)) is not none
  }

  (parent, match_id) = (access.parent(db, user), seen.value.id)
  game = open_match(db, user, seen, tx.now)
  if seats_needed(db, parent.household_id, match_id, game) == 0 {
    fail calls.invalid("None of your children needs a seat to that match.")
  }

  db.requests.put((match_id, parent.household_id), tx.now)
  endings.after_request(edit db, match_id, parent.household_id)
}

export mutation stop_asking(user: User, edit db: State, match_id: Text) {
  db.requests.remove((match_id, access.parent(db, user).household_id))
}

// Those who have asked and still need a seat, which may include the caller's own household.
pub fn open_for(db: State, match_id: Str, game: Match) -> List<Request> {
  asked = db.requests.keys_in(:under(match_id)).map(((_, household_id)) => Request {
    household_id,
    family: db.household_name(household_id),
    seats: seats_needed(db, household_id, match_id, game),
  })

  asked.filter(request => request.seats > 0)
}

// A request that has been met is dropped, so that giving a seat back later doesn't revive it.
pub fn drop_if_met(edit db: State, parent: Parent, match_id: Str, game: Match) {
  if seats_needed(db, parent.household_id, match_id, game) == 0 {
    db.requests.remove((match_id, parent.household_id))
  }
}

// A request is also met when the children who still needed a seat leave the team.
pub fn drop_all_met(edit db: State, parent: Parent) {
  for (match_id, _) in db.requests.all_with_key(it => it.household, parent.household_id).keys() {
    invariant has_only_ended_own(db, old db, parent.household_id)

    drop_if_met(edit db, parent, match_id, db.saved_match(match_id))
  }
}

pub fn drop_all(edit db: State, parent: Parent) {
  for (match_id, _) in db.requests.all_with_key(it => it.household, parent.household_id).keys() {
    invariant has_only_ended_own(db, old db, parent.household_id)

    db.requests.remove((match_id, parent.household_id))
  }
}

// Ends every request for a match that a coach has called off, and tells each household.
pub fn end_all(edit db: State, match_id: Str, reason: Reason, now: Moment) {
  claim has_told_of_ended_requests(db, old db, match_id)
  claim keeps_notices(db, old db, :all)

  game = db.saved_match(match_id)
  text = "Your request for a seat to {matches.title(db, game)} has ended, because {reason.text}."
  ended = telling.about(game, now, text)
  for (_, household_id) in db.requests.keys_in(:under(match_id)) {
    invariant has_told_of_ended_requests(db, old db, match_id)
    invariant keeps_notices(db, old db, :all)

    db.requests.remove((match_id, household_id))
    telling.tell(edit db, household_id, match_id, :own_request, ended)
  }
}

pub fn announce_offer(edit db: State, driver_id: Str, match_id: Str, game: Match, now: Moment) {
  claim keeps_notices(db, old db, :all)

  text = "The {db.household_name(driver_id)} family has offered seats to {matches.title(db, game)}."
  offered = telling.about(game, now, text, tie: :their_offer)
  for request in open_for(db, match_id, game) {
    telling.tell(edit db, request.household_id, match_id, :family(driver_id), offered)
  }
}

fn seats_needed(db: State, household_id: Str, match_id: Str, game: Match) -> Int {
  claim result >= 0 and (result > 0) == needs_seat(db, household_id, match_id, game)

  if db.cars.has((match_id, household_id)) { return 0 }
  db.children_of(household_id).count(((child_id, child)) => {
    child.team_ids.has(game.team_id)
      and db.driver_of(match_id, child_id) is none
      and not db.plans.has((household_id, child_id, match_id))
  })
}

spec fn needs_seat(db: State, household_id: Str, match_id: Str, game: Match) -> Bool {
  db.cars.row((match_id, household_id)) is none
    and outings.has_child_to_bring(db, household_id, match_id, game)
}

pub spec fn has_only_ended_own(after: State, before: State, household_id: Str) -> Bool {
  every key: (Text, Text) {
    after.requests.row(key) == before.requests.row(key)
      or (key.1 == household_id and after.requests.row(key) is none)
  }
}

// Every request is as it was, but for some to this match that have ended with a notice.
pub spec fn has_told_of_ended_requests(after: State, before: State, match_id: Str) -> Bool {
  every key: (Text, Text) {
    (of_match, household_id) = key
    after.requests.row(key) == before.requests.row(key)
      or (of_match == match_id
        and after.requests.row(key) is none
        and after.notices.row(notice_key(household_id, match_id, :own_request)) is not none)
  }
}
