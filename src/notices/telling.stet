// Writes notices. Each feature words its own, and saves them through `tell`.
import server/private_rows { Private }
import ../car { Passenger }
import ../matches { title }
import ../notices { about_match, is_id }
import ../rows { Match, Notice, Tie }
import ../state { State }
import ./endings { Timing }
import ./specs { are_kept }

pub fn about(
  game: Match,
  now: Moment,
  text: Text,
  follows_name: Bool = false,
  tie: Tie = :no_offer,
) -> Notice {
  Timing { day, expires } = Timing(game.times())
  Notice { text, follows_name, at: now, day, expires, tie }
}

pub fn new_meeting_place(
  db: State,
  match_id: Str,
  driver_id: Str,
  place: Str,
  now: Moment,
) -> Notice {
  (game, family) = (db.saved_match(match_id), db.household_name(driver_id))
  text = if place.is_blank() {
    "The {family} family now gives no meeting place for {title(db, game)}."
  } else {
    "The {family} family has changed where to meet for {title(db, game)}: {place}"
  }

  about(game, now, text)
}

pub fn tell(edit db: State, household_id: Str, match_id: Str, topic: Str, notice: Notice) {
  db.notices.put((household_id, match_id, topic), Private(household_id, notice))
}

// These two check that an id can't pass for another topic, so that a car takes only its own notices
// along when it goes.
pub fn tell_of_family(
  edit db: State,
  household_id: Str,
  match_id: Str,
  other_id: Str,
  notice: Notice,
) {
  require is_id(other_id)

  tell(edit db, household_id, match_id, other_id, notice)
}

pub fn tell_of_ride(edit db: State, passenger: Passenger, match_id: Str, notice: Notice) {
  require is_id(passenger.child_id)
    and db.children.has((passenger.household_id, passenger.child_id))

  tell(edit db, passenger.household_id, match_id, passenger.child_id, notice)
}

// Tells each household that has a child in the match, or drives to it.
pub fn tell_team(edit db: State, match_id: Str, team_id: Str, notice: Notice) {
  claim are_kept(db, old db)

  playing = db.children.all_with_key(it => it.team, team_id).keys().map(key => key.0)
  driving = db.cars.keys_in(:under(match_id)).map(key => key.1)
  for household_id in playing + driving {
    tell(edit db, household_id, match_id, about_match, notice)
  }
}
