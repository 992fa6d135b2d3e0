// The refusals that several features share. access.stet says who may make a call at all.
import calls { Seen }
import time { Date }
import server/backend { User }
import ./access { Parent }
import ./matches { Fixture }
import ./overbooking
import ./rows { Child, Match }
import ./state { State }

// ## A match

pub fn check_is_on(game: Match) {
  if game.is_canceled { fail calls.invalid("That match has been canceled.") }
}

pub fn check_is_not_over(game: Match, now: Moment) {
  if game.phase(now) is :over { fail calls.invalid("That match is over.") }
}

pub fn check_is_open(game: Match, now: Moment) {
  check_is_on(game)
  if game.phase(now) is not :upcoming {
    fail calls.invalid("It's past the time to leave for that match.")
  }
}

pub fn check_is_as_seen(db: State, seen: Seen<Fixture>, game: Match) {
  seen.check_unchanged(
    matches.fixture_of(db, seen.value.id, game),
    "The coach has just changed this match. Have a look, and try again.",
  )
}

// The match that the person saw, if seats to it can still be offered and taken.
pub fn open_match(db: State, user: User, seen: Seen<Fixture>, now: Moment) -> Match {
  game = access.one_match(db, access.member(user), seen.value.id)
  check_is_open(game, now)
  check_is_as_seen(db, seen, game)
  game
}

// ## A household

pub fn check_plays_in(parent: Parent, child: Child, game: Match) {
  if not child.team_ids.has(game.team_id) {
    fail calls.invalid("{parent.open(child.name)} doesn't play in that team.")
  }
}

// For a household that has just been given fewer drivers, as a rule or `on` one date. `field` is
// the form's field that the number came from, if any.
pub fn check_offers_have_drivers(
  db: State,
  parent: Parent,
  now: Moment,
  on: Date? = none,
  field: Str? = none,
) {
  at_risk = overbooking.matches_at_risk(db, parent.household_id, now, on: on)
  if at_risk.is_empty() { return }
  which = if at_risk.size == 1 { "your offer" } else { "the offers that you can't keep" }
  fail calls.invalid(
    "That leaves too few drivers for {matches.titles(db, at_risk)}. Withdraw {which} first.",
    field: field,
  )
}

// ## What the claims mean

// The match, if it's on, it isn't yet time to leave, and it's still as the person saw it.
pub spec fn open_as_seen(db: State, now: Moment, seen: Fixture) -> Match? {
  game = db.matches.row(seen.id) else return none
  is_open = not game.is_canceled and now < game.starts - 1m * game.travel_minutes
  if is_open and seen == matches.fixture_of(db, seen.id, game) { game } else { none }
}
