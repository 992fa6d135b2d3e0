// The days on which a household has more or fewer drivers than usual.
import calls { Edit }
import time { Date }
import server/backend { Tx, User }
import ./access { Parent, household_of }
import ./checks { check_offers_have_drivers }
import ./club_time
import ./rows { DriverCount }
import ./state { State }

// What a parent fills in. With none, the day has the household's usual number.
pub data Details { drivers: DriverCount? = none }

pub data ShownDay { key date: Date, details: Details, may_set: Bool }

pub fn shown(db: State, parent: Parent, date: Date, now: Moment) -> ShownDay {
  details = Details { drivers: db.driver_days.get((parent.household_id, date)) }
  ShownDay { date, details, may_set: is_in_reach(date, now) }
}

export mutation change(
  user: User,
  edit db: State,
  edit tx: Tx,
  date: Date,
  details: Edit<Details>,
) -> Details {
  claim if succeeds {
    household_of(db, user) is some(household_id)
      and db.driver_days.row((household_id, date)) == result.drivers
      and db.driver_days.differs_only_at(old db.driver_days, (household_id, date))
      and club_time.date_of(old tx.now) <= date
  }

  parent = access.parent(db, user)
  check_is_in_reach(date, tx.now)
  typed = details.over(shown(db, parent, date, tx.now).details)
  save(edit db, parent, date, typed.drivers, tx.now, field: "drivers")
  typed
}

// Fails if the day gets fewer drivers, and that leaves an offer short of one. The refusal is
// shown at `field`, if the number came from a form.
pub fn save(
  edit db: State,
  parent: Parent,
  date: Date,
  drivers: DriverCount?,
  now: Moment,
  field: Str? = none,
) {
  had = db.drivers_on(parent.household_id, date)
  if drivers is some(count) {
    db.driver_days.put((parent.household_id, date), count)
  } else {
    db.driver_days.remove((parent.household_id, date))
  }

  if db.drivers_on(parent.household_id, date) < had {
    check_offers_have_drivers(db, parent, now, on: date, field: field)
  }
}

pub fn check_is_in_reach(date: Date, now: Moment) {
  if not is_in_reach(date, now) {
    fail calls.invalid("You can only set the drivers for a day from today to a year ahead.")
  }
}

pub fn is_in_reach(date: Date, now: Moment) -> Bool {
  today = club_time.date_of(now)
  today <= date and (today.plus_months(12) is not some(last) or date <= last)
}
