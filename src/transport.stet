// What a household is shown of the cars that go to one match. A ride in the past keeps the other
// family's name, but not its phone number or its child's name.
import ./access { Parent }
import ./overbooking
import ./promises
import ./rides { Offer }
import ./state { State }

// A teammate's car that has room.
pub data OpenCar { key driver_id: Text, family: Text, seats_left: Int, note: Text }

// The car that one of the household's children has a seat in. A car is at risk while it's
// overbooked and its match isn't over.
pub data Ride { driver_id: Text, family: Text, phone: Text, note: Text, is_at_risk: Bool }

// The household's own car, and the other families' children in it.
pub data OwnCar { offer: Offer, riders: List<Rider>, is_at_risk: Bool }
pub data Rider { key child_id: Text, name: Text, family: Text, phone: Text }

// Whether this is another household's car to that very match, with a driver and the seats that it
// says.
pub spec fn OpenCar.goes_to(self, match_id: Str, db: State, household_id: Str) -> Bool {
  @driver_id != household_id
    and db.cars.row((match_id, @driver_id)) is some(saved)
    and 0 < @seats_left == saved.seats - saved.passengers.size
    and not promises.lacks_driver(db, match_id, @driver_id)
}

// Whether every other household's car to the match is here, if it has a driver and a seat left.
pub spec fn leave_no_car_out(open: [OpenCar], match_id: Str, db: State, household_id: Str) -> Bool {
  every driver_id: Text {
    if is_open_to(db, household_id, match_id, driver_id) {
      any suggested in open { suggested.driver_id == driver_id }
    }
  }
}

spec fn is_open_to(db: State, household_id: Str, match_id: Str, driver_id: Str) -> Bool {
  driver_id != household_id
    and db.cars.row((match_id, driver_id)) is some(saved)
    and saved.passengers.size < saved.seats
    and not promises.lacks_driver(db, match_id, driver_id)
}

pub fn open_cars(db: State, parent: Parent, match_id: Str) -> List<OpenCar> {
  claim every suggested in result { suggested.goes_to(match_id, db, parent.household_id) }
  claim leave_no_car_out(result, match_id, db, parent.household_id)

  var open = List<OpenCar>()
  keys = db.cars.keys_in(:under(match_id))
  for done, (_, driver_id) in keys {
    invariant every key in keys[..done] {
      if is_open_to(db, parent.household_id, match_id, key.1) {
        any suggested in open { suggested.driver_id == key.1 }
      }
    }

    offered = db.cars.get((match_id, driver_id)) else continue
    if driver_id == parent.household_id or offered.seats_left() == 0 { continue }
    if overbooking.is_overbooked(db, match_id, driver_id) { continue }
    family = db.household_name(driver_id)
    open.push(OpenCar { driver_id, family, seats_left: offered.seats_left(), note: offered.note })
  }

  open
}

// Whether this is the car that the child has a seat in, if any, and is marked just if it's at risk.
pub spec fn is_their_ride(
  shown: Ride?,
  db: State,
  match_id: Str,
  child_id: Str,
  now: Moment,
) -> Bool {
  ride = shown else return not db.has_seat(match_id, child_id)
  db.rides_with(match_id, child_id, ride.driver_id)
    and ride.is_at_risk == promises.is_at_risk(db, match_id, ride.driver_id, now)
}

pub fn ride_of(db: State, parent: Parent, match_id: Str, child_id: Str, now: Moment) -> Ride? {
  claim is_their_ride(result, db, match_id, child_id, now)

  driver_id = try db.driver_of(match_id, child_id)
  Ride {
    driver_id,
    family: db.household_name(driver_id),
    phone: access.driver_phone(db, parent, match_id, driver_id, now) else "",
    note: (try db.cars.get((match_id, driver_id))).note,
    is_at_risk: is_at_risk(db, match_id, driver_id, now),
  }
}

pub fn own_car(db: State, parent: Parent, match_id: Str, now: Moment) -> OwnCar? {
  claim (result?.is_at_risk == true) == promises.is_at_risk(db, match_id, parent.household_id, now)

  saved = try parent.own_car(db, match_id)
  riders = saved.passengers.map(passenger => {
    (name, phone) =
      access.passenger_name_and_phone(db, parent, match_id, passenger, now) else ("A child", "")
    Rider {
      child_id: passenger.child_id,
      name,
      family: db.household_name(passenger.household_id),
      phone,
    }
  })

  OwnCar {
    offer: Offer { seats: saved.seats, note: saved.note },
    riders,
    is_at_risk: is_at_risk(db, match_id, parent.household_id, now),
  }
}

fn is_at_risk(db: State, match_id: Str, driver_id: Str, now: Moment) -> Bool {
  db.saved_match(match_id).phase(now) is not :over
    and overbooking.is_overbooked(db, match_id, driver_id)
}
