// All that ends a notice, apart from a newer one on its topic. No other file removes any.
import time { Date }
import ../access { Parent }
import ../car { Car, Passenger }
import ../club_time
import ../rows { MatchTimes, Notice }
import ../state { State }
import ./first_release
import ./specs { scheduled }
import ./topics { NoticeKey, Topic, checked_key, topic_of }

// ## Any notice

// The day that a notice links to, and when it stops showing.
pub data Timing { day: Date, expires: Moment }

const shown_after_match = 12h

pub fn Timing.new(times: MatchTimes) -> Timing {
  Timing { day: club_time.date_of(times.starts), expires: times.ends + shown_after_match }
}

pub fn timing(db: State, parent: Parent, match_id: Str, notice: Notice) -> Timing {
  times = db.times_of(match_id) else return first_release.timing(db, parent, match_id, notice)
  Timing(times)
}

pub fn after_dismissal(edit db: State, parent: Parent, dismissed: NoticeKey) {
  claim every key: NoticeKey {
    (_, match_id, _) = key
    if key == dismissed {
      db.notices.row(key) is none
    } else {
      identical(db.notices.row(key), (old db).notices.row(key))
        or (db.notices.row(key) is not none
          and (old db).notices.row(key) is not none
          and scheduled(db, match_id) is none)
    }
  }

  (_, match_id, _) = dismissed
  if db.times_of(match_id) is none { first_release.save_timings(edit db, parent, match_id) }
  db.notices.remove(dismissed)
}

pub fn after_deleting_household(edit db: State, household_id: Str) {
  _ = db.notices.remove_range(:under(household_id))
}

// ## A notice that's no longer true

pub fn after_offer(edit db: State, match_id: Str, driver_id: Str) {
  end(edit db, driver_id, match_id, :own_offer)
}

pub fn after_request(edit db: State, match_id: Str, household_id: Str) {
  end(edit db, household_id, match_id, :own_request)
}

pub fn after_plan(edit db: State, match_id: Str, household_id: Str, child_id: Str) {
  end(edit db, household_id, match_id, :plan(child_id))
}

// `was` is the car before the child got in.
pub fn after_getting_in(
  edit db: State,
  match_id: Str,
  driver_id: Str,
  was: Car,
  passenger: Passenger,
) {
  Passenger { household_id, child_id } = passenger
  end(edit db, household_id, match_id, :ride(child_id))

  // Before notices went with their car, this one stayed when a family left, so it may be stale.
  if not was.carries(household_id) {
    end(edit db, household_id, match_id, :meeting_place(driver_id))
  }
}

// `left` is the car once the child has got out.
pub fn after_getting_out(
  edit db: State,
  match_id: Str,
  driver_id: Str,
  left: Car,
  passenger: Passenger,
) {
  if not left.carries(passenger.household_id) {
    end(edit db, passenger.household_id, match_id, :meeting_place(driver_id))
  }
}

// An offer takes along the notices that it was made, and those of its seats and its meeting place.
pub fn after_end_of_offer(edit db: State, match_id: Str, driver_id: Str, ended: Car) {
  claim has_only_ended_those_of_car(db, old db, match_id, driver_id)
  claim has_no_meeting_place(db, ended.passengers, match_id, driver_id)

  tied = db.notices.all_with_key(it => it.car, (match_id, driver_id)).keys()
  for (household_id, _, other_id) in tied {
    invariant has_only_ended_those_of_car(db, old db, match_id, driver_id)

    end(edit db, household_id, match_id, :family(Str(other_id)))
  }

  for done, passenger in ended.passengers {
    invariant has_only_ended_those_of_car(db, old db, match_id, driver_id)
    invariant has_no_meeting_place(db, ended.passengers[..done], match_id, driver_id)

    end(edit db, passenger.household_id, match_id, :meeting_place(driver_id))
  }
}

fn end(edit db: State, household_id: Str, match_id: Str, topic: Topic) {
  db.notices.remove(checked_key(db, household_id, match_id, topic))
}

// ## What the claims mean

// Every notice is as it was, but for some that could be about this car, which have gone.
spec fn has_only_ended_those_of_car(
  after: State,
  before: State,
  match_id: Str,
  driver_id: Str,
) -> Bool {
  every key: NoticeKey {
    (household_id, of_match, _) = key
    is_of_car = match topic_of(before, key) {
      :meeting_place(id) => id == driver_id
      :family(other_id) => other_id == driver_id or household_id == driver_id
      else => false
    }

    identical(after.notices.row(key), before.notices.row(key))
      or (after.notices.row(key) is none and of_match == match_id and is_of_car)
  }
}

spec fn has_no_meeting_place(
  db: State,
  riders: [Passenger],
  match_id: Str,
  driver_id: Str,
) -> Bool {
  every key: NoticeKey {
    (household_id, of_match, _) = key
    if of_match == match_id
        and topic_of(db, key) == :meeting_place(driver_id)
        and (any it in riders { it.household_id == household_id }) {
      db.notices.row(key) is none
    }
  }
}
