// Takes cars off the road and children out of cars, and tells the families that are affected.
import ./car { Passenger }
import ./notices
import ./state { State }

pub table Reason | text: Str {
  withdrawn      | "the offer was withdrawn"
  canceled       | "the match was canceled"
  moved          | "the match was moved to another day"
  driver_left    | "the driver has left the club"
}

pub fn remove_car(edit db: State, match_id: Str, driver_id: Str, reason: Reason, now: Moment) {
  removed = db.cars.get((match_id, driver_id)) else return
  game = db.saved_match(match_id)
  db.cars.remove((match_id, driver_id))
  if game.phase(now) is :over { return }

  title = notices.title(db, game)
  lost_seat = notices.about(
    game,
    now,
    "no longer has a ride to {title}, because {reason.text}.",
    follows_name: true,
  )
  for passenger in removed.passengers {
    notices.tell(edit db, passenger.household_id, match_id, passenger.child_id, lost_seat)
  }

  if reason is :canceled | :moved {
    ended =
      notices.about(game, now, "Your offer of seats to {title} has ended, because {reason.text}.")
    notices.tell(edit db, driver_id, match_id, notices.about_own_offer, ended)
  }
}

pub fn end_rides_to(edit db: State, match_id: Str, reason: Reason, now: Moment) {
  _ = db.requests.remove_range(:under(match_id))
  for (_, driver_id) in db.cars.keys_in(:under(match_id)) {
    remove_car(edit db, match_id, driver_id, reason, now)
  }
}

pub fn unseat(edit db: State, match_id: Str, driver_id: Str, passenger: Passenger, now: Moment) {
  saved = db.cars.get((match_id, driver_id)) else return
  db.cars.put((match_id, driver_id), saved.without(passenger))
  tell_driver(edit db, match_id, driver_id, passenger, "given back", now)
}

// Frees a child's seats, but for those to the teams that they stay in.
pub fn free_seats(edit db: State, passenger: Passenger, staying_in: [Text], now: Moment) {
  for (match_id, driver_id) in db.cars.all_with_key(it => it.passenger, passenger.child_id).keys() {
    if staying_in.has(db.saved_match(match_id).team_id) { continue }
    unseat(edit db, match_id, driver_id, passenger, now)
  }
}

// This names the family and not the child, since the notice may outlast the ride.
pub fn tell_driver(
  edit db: State,
  match_id: Str,
  driver_id: Str,
  passenger: Passenger,
  verb: Str,
  now: Moment,
) {
  (game, family) = (db.saved_match(match_id), db.household_name(passenger.household_id))
  if game.phase(now) is :over { return }
  text = "The {family} family has {verb} a seat in your car to {notices.title(db, game)}."
  notices.tell(edit db, driver_id, match_id, passenger.household_id, notices.about(game, now, text))
}
