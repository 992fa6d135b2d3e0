// Writes notices. Each feature words its own, and saves them through `tell`.
import server/private_rows { Private }
import ../matches { title }
import ../rows { Match, Notice, Tie }
import ../state { State }
import ./endings { Timing }
import ./specs { keeps_notices }
import ./topics { Topic, checked_key }

pub fn about(
  game: Match,
  now: Moment,
  text: Text,
  follows_name: Bool = false,
  tie: Tie = :no_offer,
) -> Notice {
  Timing { day, expires } = Timing(game.times())
  Notice { text, follows_name, at: now, day, expires, tie }
}

pub fn new_meeting_place(
  db: State,
  match_id: Str,
  driver_id: Str,
  place: Str,
  now: Moment,
) -> Notice {
  (game, family) = (db.saved_match(match_id), db.household_name(driver_id))
  text = if place.is_blank() {
    "The {family} family now gives no meeting place for {title(db, game)}."
  } else {
    "The {family} family has changed where to meet for {title(db, game)}: {place}"
  }

  about(game, now, text)
}

// It replaces any earlier notice on that topic.
pub fn tell(edit db: State, household_id: Str, match_id: Str, topic: Topic, notice: Notice) {
  db.notices.put(checked_key(db, household_id, match_id, topic), Private(household_id, notice))
}

// Tells each household that has a child in the match, or drives to it.
pub fn tell_team(edit db: State, match_id: Str, team_id: Str, notice: Notice) {
  claim keeps_notices(db, old db, :all)

  playing = db.children.all_with_key(it => it.team, team_id).keys().map(((id, _)) => id)
  driving = db.cars.keys_in(:under(match_id)).map(((_, id)) => id)
  for household_id in playing + driving {
    tell(edit db, household_id, match_id, :the_match, notice)
  }
}
