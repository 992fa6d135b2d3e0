// Takes cars off the road and children out of cars, and tells the families that are affected.
import server/backend { Tx }
import server/private_rows { Private }
import ../share/wording
import ./car { Car, Passenger }
import ./matches
import ./notices/endings
import ./notices/specs { keeps_notices, leaves_no_stale_meeting_place }
import ./notices/telling
import ./notices/topics { NoticeKey, Topic, notice_key, topic_of }
import ./requests
import ./state { State }

pub table Reason | text: Str {
  withdrawn      | "the offer was withdrawn"
  canceled       | "the match was canceled"
  moved          | "the match was moved to another day"
  driver_left    | "the driver has left the club"
}

// A driver who has left only reads this if they're enabled again.
fn Reason.text_for_driver(self) -> Str {
  if self is :driver_left { "nobody in your household could sign in" } else { @text }
}

pub fn remove_car(edit db: State, match_id: Str, driver_id: Str, reason: Reason, now: Moment) {
  claim db.cars.row((match_id, driver_id)) is none
  claim db.cars.differs_only_at(old db.cars, (match_id, driver_id))
  claim has_told_of_ended_offer(db, old db, (match_id, driver_id), reason, now)
  claim leaves_no_stale_meeting_place(db, old db)
  claim keeps_notices(db, old db, :all_but_ended_offers)

  removed = db.cars.get((match_id, driver_id)) else return
  announce_end(edit db, match_id, driver_id, reason, now)
  db.cars.remove((match_id, driver_id))
  endings.after_end_of_offer(edit db, match_id, driver_id, removed)
}

fn announce_end(edit db: State, match_id: Str, driver_id: Str, reason: Reason, now: Moment) {
  claim has_told_of_ended_offer(db, old db, (match_id, driver_id), reason, now)
  claim keeps_notices(db, old db, :all)

  ending = db.cars.get((match_id, driver_id)) else panic("the car is still there")
  game = db.saved_match(match_id)
  if game.phase(now) is :over { return }

  title = matches.title(db, game)
  var for_passengers = "no longer has a ride to {title}, because {reason.text}."
  var for_driver = "Your offer of seats to {title} has ended, because {reason.text_for_driver()}."

  // Nobody tells the app who has left, so it goes by the clock.
  may_have_left = game.phase(now) is :under_way and not ending.passengers.is_empty()
  if may_have_left and reason is :canceled | :moved {
    family = db.household_name(driver_id)
    for_passengers += " Your child may already be with the {family} family,"
    for_passengers += " so contact them to agree on the way home."
    for_driver += " {who_had_seats(db, ending)} Any children that you took still need to get home."
  }

  lost_seat = telling.about(game, now, for_passengers, follows_name: true)
  for done, passenger in ending.passengers {
    invariant keeps_notices(db, old db, :all)
    invariant every it in ending.passengers[..done] { is_told(db, it, match_id) }

    telling.tell(edit db, passenger.household_id, match_id, :ride(passenger.child_id), lost_seat)
  }

  if reason is not :withdrawn {
    ended = telling.about(game, now, for_driver)
    telling.tell(edit db, driver_id, match_id, :own_offer, ended)
  }
}

// This names the families and not the children, since the notice outlasts the ride.
fn who_had_seats(db: State, offered: Car) -> Text {
  var families = List<Text>()
  for id in Set.of(offered.passengers.map(it => it.household_id)) {
    families.push(db.household_name(id))
  }

  noun = if families.size == 1 { "family" } else { "families" }
  seats = if offered.passengers.size == 1 { "a seat" } else { "seats" }
  "The {wording.listed(families)} {noun} had {seats} in your car."
}

pub fn end_rides_to(edit db: State, match_id: Str, reason: Reason, now: Moment) {
  claim has_only_ended_rides_to(db, old db, match_id, reason, now)
  claim keeps_notices(db, old db, :all_but_ended_offers)
  claim leaves_no_stale_meeting_place(db, old db)
  claim requests.has_told_of_ended_requests(db, old db, match_id)

  requests.end_all(edit db, match_id, reason, now)
  for (_, driver_id) in db.cars.keys_in(:under(match_id)) {
    invariant has_only_ended_rides_to(db, old db, match_id, reason, now)
    invariant keeps_notices(db, old db, :all_but_ended_offers)
    invariant leaves_no_stale_meeting_place(db, old db)
    invariant requests.has_told_of_ended_requests(db, old db, match_id)

    remove_car(edit db, match_id, driver_id, reason, now)
  }
}

// A household that's deleted takes all of its cars along. One that's only disabled keeps its past.
pub fn remove_cars_of(edit db: State, driver_id: Str, reason: Reason, now: Moment) {
  for match_id in db.matches_driven_by(driver_id) {
    invariant every key: (Text, Text) {
      is_same_car(db, old db, key)
        or (key.1 == driver_id
          and db.cars.row(key) is none
          and has_told_of_ended_offer(db, old db, key, reason, now))
    }

    invariant keeps_notices(db, old db, :all_but_ended_offers)
    invariant leaves_no_stale_meeting_place(db, old db)

    if reason is :driver_left and db.saved_match(match_id).phase(now) is :over { continue }
    remove_car(edit db, match_id, driver_id, reason, now)
  }
}

// No child should count on a ride from a household in which nobody can sign in.
pub fn withdraw_if_unattended(edit db: State, tx: Tx, household_id: Str) {
  if db.parents_of(household_id).all(id => tx.members.get(id)?.disabled != false) {
    remove_cars_of(edit db, household_id, :driver_left, tx.now)
  }
}

pub fn unseat(edit db: State, match_id: Str, driver_id: Str, passenger: Passenger, now: Moment) {
  saved = db.cars.get((match_id, driver_id)) else return
  left = saved.without(passenger)
  db.cars.put((match_id, driver_id), left)
  endings.after_getting_out(edit db, match_id, driver_id, left, passenger)
  tell_driver(edit db, match_id, driver_id, passenger, "given back", now)
}

// Frees a child's seats, but for those to the teams that they stay in.
pub fn free_seats(edit db: State, passenger: Passenger, staying_in: [Text], now: Moment) {
  claim has_only_unseated(db, old db, passenger.household_id)

  for (match_id, driver_id) in db.cars.all_with_key(it => it.passenger, passenger.child_id).keys() {
    invariant has_only_unseated(db, old db, passenger.household_id)

    if staying_in.has(db.saved_match(match_id).team_id) { continue }
    unseat(edit db, match_id, driver_id, passenger, now)
  }
}

pub fn free_all_seats(edit db: State, household_id: Str, now: Moment) {
  for (_, child_id) in db.children.keys_in(:under(household_id)) {
    invariant has_only_unseated(db, old db, household_id)

    free_seats(edit db, Passenger { household_id, child_id }, [], now)
  }
}

// This names the family and not the child, since the notice may outlast the ride.
pub fn tell_driver(
  edit db: State,
  match_id: Str,
  driver_id: Str,
  passenger: Passenger,
  verb: Str,
  now: Moment,
) {
  (game, family) = (db.saved_match(match_id), db.household_name(passenger.household_id))
  if game.phase(now) is :over { return }
  offered = db.cars.get((match_id, driver_id)) else panic("a child has just got in or out")
  seats = offered.passengers.count(it => it.household_id == passenger.household_id)
  held = if seats == 0 { "no seats" } else { seats.with_noun("seat", "seats") }
  news = "The {family} family has {verb} a seat in your car to {matches.title(db, game)}."
  text = "{news} The {family} family now has {held} in your car."
  notice = telling.about(game, now, text, tie: :our_offer)
  telling.tell(edit db, driver_id, match_id, :family(passenger.household_id), notice)
}

pub fn announce_meeting_place(
  edit db: State,
  match_id: Str,
  driver_id: Str,
  offered: Car,
  now: Moment,
) {
  news = telling.new_meeting_place(db, match_id, driver_id, offered.note, now)
  topic = Topic.meeting_place(driver_id)
  for done, passenger in offered.passengers {
    invariant every it in offered.passengers[..done] {
      db.notices.row(notice_key(it.household_id, match_id, topic)) == Private(it.household_id, news)
    }

    invariant every key: NoticeKey {
      (household_id, of_match, _) = key
      identical(db.notices.row(key), (old db).notices.row(key))
        or (db.notices.row(key) is not none
          and of_match == match_id
          and topic_of(db, key) == topic
          and offered.carries(household_id))
    }

    telling.tell(edit db, passenger.household_id, match_id, topic, news)
  }
}

// ## For the proofs of `State.rules`

spec fn is_same_car(after: State, before: State, key: (Text, Text)) -> Bool {
  identical(after.cars.row(key), before.cars.row(key))
}

pub spec fn has_only_ended_rides_to(
  after: State,
  before: State,
  match_id: Str,
  reason: Reason,
  now: Moment,
) -> Bool {
  every key: (Text, Text) {
    is_same_car(after, before, key)
      or (key.0 == match_id
        and after.cars.row(key) is none
        and has_told_of_ended_offer(after, before, key, reason, now))
  }
}

// Unless the match is over, each child who was in this car has a notice. So has its driver, if they
// didn't withdraw it themselves.
spec fn has_told_of_ended_offer(
  after: State,
  before: State,
  key: (Text, Text),
  reason: Reason,
  now: Moment,
) -> Bool {
  (match_id, driver_id) = key
  if before.cars.row(key) is some(was)
      and not (before.matches.row(match_id) is some(game) and game.ends <= now) {
    (reason is :withdrawn
        or after.notices.row(notice_key(driver_id, match_id, :own_offer)) is not none)
      and every it in was.passengers { is_told(after, it, match_id) }
  }
}

// The child has a notice of their ride, which can't be taken for one about another car.
spec fn is_told(db: State, passenger: Passenger, match_id: Str) -> Bool {
  key = notice_key(passenger.household_id, match_id, :ride(passenger.child_id))
  db.notices.row(key) is not none and topic_of(db, key) == :ride(passenger.child_id)
}

// This household's children may have got out of cars, and taken its notices of their meeting places
// along.
pub spec fn has_only_unseated(after: State, before: State, household_id: Str) -> Bool {
  has_only_left_cars(after, before, household_id)
    and keeps_notices(after, before, :all_but_meeting_places(household_id))
    and leaves_no_stale_meeting_place(after, before)
}

// Every car is as it was, except that this household's children may have got out.
pub spec fn has_only_left_cars(after: State, before: State, household_id: Str) -> Bool {
  every key: (Text, Text) {
    match (before.cars.row(key), after.cars.row(key)) {
      (some(was), some(left)) => (was.seats, was.note) == (left.seats, left.note)
        and (if was.has_no_child_twice() { left.has_no_child_twice() })
        and (every it in left.passengers { was.passengers.has(it) })
        and (every it in was.passengers {
          left.passengers.has(it) or it.household_id == household_id
        })
      (was, left) => was is none and left is none
    }
  }
}
