// The spare seats that one household offers to one match, and who has taken them.
import calls

pub type SeatCount = Int where 1 <= it <= 8, "Offer from 1 to 8 seats."
pub type PickupNote = Text where it.char_count() <= 200, "Keep the note to 200 characters."

pub data Passenger { household_id: Text, child_id: Text }

// A Car with too many passengers can't be made, so none can be saved or read back either.
pub data Car { seats: SeatCount, note: PickupNote, passengers: List<Passenger> = [] }
  where passengers.size <= seats

pub fn Car.seats_left(self) -> Int { @seats - @passengers.size }

pub fn Car.carries(self, household_id: Str) -> Bool {
  @passengers.any(passenger => passenger.household_id == household_id)
}

pub spec fn Car.seats_child(self, child_id: Str) -> Bool {
  any passenger in @passengers { passenger.child_id == child_id }
}

pub spec fn Car.has_no_child_twice(self) -> Bool { @passengers.all_distinct(it => it.child_id) }

pub fn Car.with_passenger(self, passenger: Passenger) -> Car {
  claim never panics
  claim succeeds == (@passengers.size < @seats)
  claim if succeeds {
    result.passengers == @passengers + [passenger] and result.seats == @seats
  }

  if @seats_left() == 0 { fail calls.invalid("Someone has just taken the last seat.") }
  Car { ..self, passengers: @passengers + [passenger] }
}

pub fn Car.without(self, passenger: Passenger) -> Car {
  claim never panics
  claim result.seats == @seats and result.note == @note
  claim if @has_no_child_twice() { result.has_no_child_twice() }
  claim every other: Passenger {
    result.passengers.has(other) == (@passengers.has(other) and other != passenger)
  }

  Car { ..self, passengers: @passengers.filter(other => other != passenger) }
}

// Nobody loses a seat because the driver offers fewer.
pub fn Car.with_offer(self, seats: SeatCount, note: PickupNote) -> Car {
  claim never panics
  claim succeeds == (@passengers.size <= seats)
  claim if succeeds { result.passengers == @passengers and result.seats == seats }

  if seats < @passengers.size {
    fail calls.invalid("{@passengers.size} seats have been taken already.", field: "seats")
  }

  Car { seats, note, passengers: @passengers }
}
