// "We're away": in one change, a day gets no drivers, and none of the household's children plays.
import calls { Seen }
import time { Date }
import server/backend { Now, Tx, User }
import ../share/plan { Plan }
import ./access { Parent, household_of }
import ./car { Passenger }
import ./carpool
import ./clashes { Outing }
import ./club_time
import ./days
import ./matches { Fixture }
import ./notices/specs { keeps_notices, leaves_no_stale_meeting_place }
import ./notices/topics { NoticeKey, notice_key, topic_of }
import ./outings
import ./plans
import ./requests
import ./rows { PlanKey }
import ./state { State }

// A child and a match that they'll miss. It leaves out the plan that they have now, so that a
// change to that doesn't stop a parent from confirming.
pub data Absence { child_id: Text, name: Text, fixture: Fixture, seat: Seat? }

// The car in which the child gives back a seat.
pub data Seat { driver_id: Text, family: Text }

// What being away on this date would mark, earliest first.
export query preview(user: User, now: Now, db: State, date: Date) -> List<Absence> {
  claim succeeds == (household_of(db, user) is not none and date.plus_days(1) is not none)
  claim if succeeds and db.parents.row(user.id) is some(household_id) {
    are_the_absences(result, db, household_id, date, now)
  }

  absences_on(db, access.parent(db, user), date, now)
}

export mutation declare(
  user: User,
  edit db: State,
  edit tx: Tx,
  date: Date,
  seen: Seen<List<Absence>>,
) {
  // It's only accepted if the parent saw each child, match and seat as it now is.
  claim if succeeds {
    household_of(old db, user) is some(household_id)
      and days.is_in_reach(date, old tx.now)
      and are_the_absences(seen.value, old db, household_id, date, old tx.now)
  }

  // It then does all of it, and changes no other day or plan.
  claim if succeeds and db.parents.row(user.id) is some(household_id) {
    db.driver_days.row((household_id, date)) == 0
      and db.driver_days.differs_only_at(old db.driver_days, (household_id, date))
      and every key: PlanKey {
        (whose, _, _) = key
        is_marked = whose == household_id and would_play(old db, key, date, old tx.now)
        db.plans.row(key)
          == if is_marked { some(Plan.not_playing) } else { (old db).plans.row(key) }
      }
  }

  // No car changes, and no other family's notices do, unless the page listed a seat in that car.
  claim if succeeds and db.parents.row(user.id) is some(household_id) {
    touches_only_listed_cars(db, old db, household_id, seen.value)
  }

  // The proofs of `State.rules` rest on the rest, since this is too long for them to look inside.
  claim if succeeds and db.parents.row(user.id) is some(household_id) {
    carpool.has_only_left_cars(db, old db, household_id)
      and leaves_no_stale_meeting_place(db, old db)
      and requests.has_only_ended_own(db, old db, household_id)
      and keeps_notices(db, old db, :all_but_meeting_places_and_plans(household_id))
  }

  claim if succeeds { are_new_plans_clear(db, old db) }

  parent = access.parent(db, user)
  days.check_is_in_reach(date, tx.now)
  absences = absences_on(db, parent, date, tx.now)
  seen.check_unchanged(
    absences,
    "That day's children, matches or seats have just changed. Have a look, and try again.",
  )

  give_back_seats(edit db, parent, absences, tx.now)

  // So none of them gets a plan while they're still in a car.
  prove every it in absences {
    every driver_id: Text {
      if db.cars.row((it.fixture.id, driver_id)) is some(left) {
        not left.passengers.has(Passenger {
          household_id: parent.household_id,
          child_id: it.child_id,
        })
      }
    }
  }

  mark_not_playing(edit db, parent, absences)
  prove every key: PlanKey {
    (whose, child_id, match_id) = key
    if whose == parent.household_id and lists(absences, child_id, match_id) {
      would_play(old db, key, date, tx.now)
    }
  }

  prove every key: PlanKey {
    (whose, _, _) = key
    is_marked = whose == parent.household_id and would_play(old db, key, date, tx.now)
    db.plans.row(key) == if is_marked { some(Plan.not_playing) } else { (old db).plans.row(key) }
  }

  days.save(edit db, parent, date, 0, tx.now)
}

fn give_back_seats(edit db: State, parent: Parent, absences: [Absence], now: Moment) {
  claim carpool.has_only_unseated(db, old db, parent.household_id)
  claim touches_only_listed_cars(db, old db, parent.household_id, absences)
  claim have_left_seats(absences, db, parent.household_id)

  household_id = parent.household_id
  for done, absence in absences {
    invariant carpool.has_only_unseated(db, old db, household_id)
    invariant touches_only_listed_cars(db, old db, household_id, absences)
    invariant have_left_seats(absences[..done], db, household_id)

    seat = absence.seat else continue
    passenger = Passenger { household_id, child_id: absence.child_id }
    carpool.unseat(edit db, absence.fixture.id, seat.driver_id, passenger, now)
  }
}

fn mark_not_playing(edit db: State, parent: Parent, absences: [Absence]) {
  household_id = parent.household_id
  for done, absence in absences {
    invariant requests.has_only_ended_own(db, old db, household_id)
    invariant every key: PlanKey {
      (whose, child_id, of_match) = key
      if whose == household_id and lists(absences[..done], child_id, of_match) {
        db.plans.row(key) == Plan.not_playing
          and db.notices.row(notice_key(whose, of_match, :plan(child_id))) is none
      } else {
        db.plans.row(key) == (old db).plans.row(key)
      }
    }

    invariant every key: NoticeKey {
      (whose, _, _) = key
      identical(db.notices.row(key), (old db).notices.row(key))
        or (whose == household_id and topic_of(db, key) is :plan(_) and db.notices.row(key) is none)
    }

    match_id = absence.fixture.id
    plans.save(edit db, parent, match_id, db.saved_match(match_id), absence.child_id, :not_playing)
  }
}

fn absences_on(db: State, parent: Parent, date: Date, now: Moment) -> List<Absence> {
  claim succeeds == (date.plus_days(1) is not none)
  claim if succeeds { are_the_absences(result, db, parent.household_id, date, now) }

  next_day = date.plus_days(1) else fail calls.not_found("There's no such day.")
  that_day = outings.between(db, parent, club_time.start_of(date), club_time.start_of(next_day))
  var found = List<Absence>()
  for done, outing in that_day {
    invariant every earlier in that_day[..done] {
      every child_id: Text {
        if would_play(db, (parent.household_id, child_id, earlier.match_id), date, now) {
          lists(found, child_id, earlier.match_id)
        }
      }
    }

    if outing.game.is_canceled or outing.game.phase(now) is :over { continue }
    found.append(absences_from(db, parent, outing))
  }

  found
}

fn absences_from(db: State, parent: Parent, outing: Outing) -> List<Absence> {
  proved require outings.is_as_saved(outing, db, parent.household_id)
  claim every it in result {
    it.fixture.id == outing.match_id
      and outings.plays_in(db, parent.household_id, it.child_id, outing.game)
      and it.is_as_saved(db)
  }

  claim every child_id: Text {
    if outings.plays_in(db, parent.household_id, child_id, outing.game) {
      lists(result, child_id, outing.match_id)
    }
  }

  outing.players.map(player => Absence {
    child_id: player.child_id,
    name: parent.child_name(db, player.child_id),
    fixture: matches.fixture_of(db, outing.match_id, outing.game),
    seat: db.driver_of(outing.match_id, player.child_id)
      .map(driver_id => Seat { driver_id, family: db.household_name(driver_id) }),
  })
}

// ## What the claims mean

// The child plays in this match, which starts on that date, is on and isn't over.
spec fn would_play(db: State, key: PlanKey, date: Date, now: Moment) -> Bool {
  (household_id, child_id, match_id) = key
  db.matches.row(match_id) is some(game)
    and date.plus_days(1) is some(next_day)
    and club_time.start_of(date) <= game.starts < club_time.start_of(next_day)
    and not game.is_canceled
    and now < game.ends
    and outings.plays_in(db, household_id, child_id, game)
}

spec fn lists(listed: [Absence], child_id: Str, match_id: Str) -> Bool {
  any it in listed { it.child_id == child_id and it.fixture.id == match_id }
}

spec fn Absence.is_as_saved(self, db: State) -> Bool {
  db.matches.row(@fixture.id) is some(game)
    and @fixture == matches.fixture_of(db, @fixture.id, game)
    and every driver_id: Text {
      (@seat?.driver_id == driver_id) == db.rides_with(@fixture.id, @child_id, driver_id)
    }
}

// Whether these are just the children and matches of that date, with each match and seat as saved.
spec fn are_the_absences(
  listed: [Absence],
  db: State,
  household_id: Str,
  date: Date,
  now: Moment,
) -> Bool {
  (every it in listed {
    would_play(db, (household_id, it.child_id, it.fixture.id), date, now) and it.is_as_saved(db)
  })
    and every key: PlanKey {
      (whose, child_id, match_id) = key
      if whose == household_id and would_play(db, key, date, now) {
        lists(listed, child_id, match_id)
      }
    }
}

spec fn lists_seat(listed: [Absence], match_id: Str, driver_id: Str) -> Bool {
  any it in listed {
    it.fixture.id == match_id and it.seat?.driver_id == driver_id
  }
}

spec fn have_left_seats(listed: [Absence], db: State, household_id: Str) -> Bool {
  every it in listed {
    if it.seat is some(seat) and db.cars.row((it.fixture.id, seat.driver_id)) is some(left) {
      not left.passengers.has(Passenger { household_id, child_id: it.child_id })
    }
  }
}

// A child with a new plan is in no car to that match, and has no notice of an earlier plan.
spec fn are_new_plans_clear(after: State, before: State) -> Bool {
  every key: PlanKey {
    (household_id, child_id, match_id) = key
    if after.plans.row(key) != before.plans.row(key) {
      after.notices.row(notice_key(household_id, match_id, :plan(child_id))) is none
        and every driver_id: Text {
          after.cars.row((match_id, driver_id))?.passengers
              .has(Passenger { household_id, child_id })
            != true
        }
    }
  }
}

spec fn touches_only_listed_cars(
  after: State,
  before: State,
  household_id: Str,
  listed: [Absence],
) -> Bool {
  (every key: (Text, Text) {
    (match_id, driver_id) = key
    identical(after.cars.row(key), before.cars.row(key)) or lists_seat(listed, match_id, driver_id)
  })
    and every key: NoticeKey {
      (whose, match_id, _) = key
      identical(after.notices.row(key), before.notices.row(key))
        or whose == household_id
        or lists_seat(listed, match_id, whose)
    }
}
