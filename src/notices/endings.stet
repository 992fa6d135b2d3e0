// What ends a notice.
import time { Date }
import ../access { Parent }
import ../car { Car }
import ../club_time
import ../notices { about_meeting }
import ../rows { MatchTimes, Notice }
import ../state { State }
import ./first_release
import ./specs { has_no_meeting_place, has_only_dropped, scheduled }

// The day that a notice links to, and when it goes.
pub data Timing { day: Date, expires: Moment }

// How long a notice still shows after its match has ended.
const shown_after_match = 12h

pub fn Timing.new(times: MatchTimes) -> Timing {
  Timing { day: club_time.date_of(times.starts), expires: times.ends + shown_after_match }
}

pub fn timing(db: State, parent: Parent, match_id: Str, notice: Notice) -> Timing {
  times = db.times_of(match_id) else return first_release.timing(db, parent, match_id, notice)
  Timing(times)
}

pub fn remove(edit db: State, parent: Parent, match_id: Str, topic: Str) {
  claim every key: (Text, Text, Text) {
    if key == (parent.household_id, match_id, topic) {
      db.notices.row(key) is none
    } else {
      identical(db.notices.row(key), (old db).notices.row(key))
        or (db.notices.row(key) is not none
          and (old db).notices.row(key) is not none
          and scheduled(db, key.1) is none)
    }
  }

  if db.times_of(match_id) is none { first_release.save_timings(edit db, parent, match_id) }
  db.notices.remove((parent.household_id, match_id, topic))
}

// Removes the notices that an offer was made, and those of its seats and its meeting place.
pub fn drop_for_car(edit db: State, match_id: Str, driver_id: Str, ended: Car) {
  claim has_only_dropped(db, old db, match_id, driver_id)
  claim has_no_meeting_place(db, ended.passengers, match_id, driver_id)

  for key in db.notices.all_with_key(it => it.car, (match_id, driver_id)).keys() {
    invariant has_only_dropped(db, old db, match_id, driver_id)

    if db.children.has((key.0, key.2)) { panic("a child's id is no household's") }
    db.notices.remove(key)
  }

  for done, passenger in ended.passengers {
    invariant has_only_dropped(db, old db, match_id, driver_id)
    invariant has_no_meeting_place(db, ended.passengers[..done], match_id, driver_id)

    db.notices.remove((passenger.household_id, match_id, about_meeting(driver_id)))
  }
}
