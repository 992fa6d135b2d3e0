// When a household is short of drivers. This is plain arithmetic, and knows nothing of the store.
import time { Date }
import ../share/plan { Plan }
import ./club_time
import ./rows { DriverCount, Match }

pub data Player { child_id: Text, has_ride: Bool, plan: Plan? }

// A match, and what it asks of one household. `players` are the household's children in that team.
pub data Outing { match_id: Text, game: Match, players: List<Player>, offers_seats: Bool }

// An unbroken stretch of time with too few drivers. `needed` and `available` are as at the first of
// the moments when most are missing.
pub data Clash { from: Moment, until: Moment, needed: Int, available: DriverCount }

// The brief's rule, which the code below is proved against. It shares no helper with that code.
pub spec fn trips_under_way(outings: [Outing], at: Moment) -> Int {
  outings.count(outing => {
    game = outing.game
    not game.is_canceled
      and (outing.offers_seats or not outing.players.all(it => it.has_ride or it.plan is not none))
      and game.starts - 1m * game.travel_minutes <= at < game.ends + 1m * game.travel_minutes
  })
}

pub spec fn missing_at(outings: [Outing], drivers_on: fn(Date) -> DriverCount, at: Moment) -> Int {
  trips_under_way(outings, at) - drivers_on(club_time.date_of(at))
}

pub spec fn Clash.needs_what_it_says(
  self,
  outings: [Outing],
  drivers_on: fn(Date) -> DriverCount,
) -> Bool {
  (every at: Moment {
    if @from <= at < @until { missing_at(outings, drivers_on, at) <= @needed - @available }
  })
    and any worst: Moment {
      @from <= worst < @until
        and trips_under_way(outings, worst) == @needed
        and drivers_on(club_time.date_of(worst)) == @available
        and every at: Moment {
          if @from <= at < worst { missing_at(outings, drivers_on, at) < @needed - @available }
        }
    }
}

pub spec fn are_in_order(found: [Clash]) -> Bool {
  every i in 0..found.size {
    every j in 0..i { found[j].until < found[i].from }
  }
}

pub fn Player.needs_seat(self) -> Bool { not @has_ride and @plan is none }

pub fn Outing.needs_driver(self) -> Bool {
  not @game.is_canceled and (@offers_seats or @players.any(player => player.needs_seat()))
}

pub fn Outing.is_part_of(self, clash: Clash) -> Bool {
  @needs_driver() and @game.leaves_at() < clash.until and clash.from < @game.is_back_at()
}

pub fn find(outings: [Outing], drivers_on: readonly fn(Date) -> DriverCount) -> List<Clash> {
  // A moment is in a clash exactly when the trips that are under way outnumber that day's drivers.
  claim every at: Moment {
    result.any(clash => clash.from <= at < clash.until) == (missing_at(outings, drivers_on, at) > 0)
  }

  // Each gives the trips and the drivers of its worst moment.
  claim every clash in result { clash.needs_what_it_says(outings, drivers_on) }

  // Clashes are in order, and none is empty or split in two.
  claim every clash in result { clash.from < clash.until }
  claim are_in_order(result)

  var found = List<Clash>()
  var from = outings.map(outing => outing.game.leaves_at()).min() else return found
  while next_change(outings, from) is some(next_trip_change) {
    invariant every at: Moment {
      found.any(clash => clash.from <= at < clash.until)
        == (at < from and missing_at(outings, drivers_on, at) > 0)
    }

    invariant every clash in found { clash.from < clash.until <= from }
    invariant every clash in found { clash.needs_what_it_says(outings, drivers_on) }

    needed = drivers_needed(outings, from)
    if needed == 0 {
      from = next_trip_change
      continue
    }

    until = min(next_trip_change, club_time.same_date_until(from))
    available = drivers_on(club_time.date_of(from))
    if needed > available { add(edit found, Clash { from, until, needed, available }) }
    from = until
  }

  found
}

fn drivers_needed(outings: [Outing], at: Moment) -> Int {
  claim result == trips_under_way(outings, at)

  outings.count(it => it.needs_driver() and it.game.leaves_at() <= at < it.game.is_back_at())
}

// The first time after `from` at which anyone leaves or gets back.
fn next_change(outings: [Outing], from: Moment) -> Moment? {
  claim if result is some(until) { from < until }
  claim every at: Moment {
    if from <= at and (result is not some(until) or at < until) {
      trips_under_way(outings, at) == trips_under_way(outings, from)
    }
  }

  claim if result is none { trips_under_way(outings, from) == 0 }

  departures = outings.map(outing => outing.game.leaves_at())
  returns = outings.map(outing => outing.game.is_back_at())
  (departures + returns).filter(at => at > from).min()
}

// Adds a stretch at the end, as part of the last clash if it follows straight on from that.
fn add(edit found: List<Clash>, stretch: Clash) {
  if found.last() is some(last) and last.until == stretch.from {
    found[found.size - 1] = if stretch.needed - stretch.available > last.needed - last.available {
      Clash { ..stretch, from: last.from }
    } else {
      Clash { ..last, until: stretch.until }
    }
  } else {
    found.push(stretch)
  }
}
