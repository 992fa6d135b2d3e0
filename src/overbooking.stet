// Whether a household has promised more drivers than it has. Unlike a clash, this only counts the
// trips that it has offered seats on.
import ./access { Parent }
import ./promises { is_at_risk, lacks_driver, needed_among, needed_at }
import ./rows { DriverCount, Match }
import ./shortages
import ./state { State }

// Whether the household's offer to this match is overbooked, or would be if it made one.
pub fn is_overbooked(db: State, match_id: Str, household_id: Str) -> Bool {
  claim result == lacks_driver(db, match_id, household_id)

  (offers, drivers) = (offers_of(db, household_id), db.drivers_of(household_id))
  not short_moments(offers, match_id, db.saved_match(match_id), drivers).is_empty()
}

// The matches of the household's other offers that compete with this one for too few drivers.
pub fn rivals(db: State, parent: Parent, match_id: Str) -> List<Match> {
  (offers, drivers) = (offers_of(db, parent.household_id), parent.household(db).drivers)
  short = short_moments(offers, match_id, db.saved_match(match_id), drivers)
  offers
    .filter(((id, other)) => id != match_id and short.any(at => other.trip_includes(at)))
    .map(((_, other)) => other)
}

// The matches of a household's overbooked offers, apart from those that are over.
pub fn matches_at_risk(db: State, household_id: Str, now: Moment) -> List<Match> {
  claim result.is_empty() == every id: Text { not is_at_risk(db, id, household_id, now) }

  (offers, drivers) = (offers_of(db, household_id), db.drivers_of(household_id))
  offers
    .filter(((id, game)) => {
      game.phase(now) is not :over and not short_moments(offers, id, game, drivers).is_empty()
    })
    .map(((_, game)) => game)
}

// The matches that a household has offered seats to, by id.
fn offers_of(db: State, household_id: Str) -> List<(Text, Match)> {
  claim promises.are_the_offers(result, db, household_id)
  claim every id: Text {
    every at: Moment {
      needed_among(result, id, at) == needed_at(db, id, household_id, at)
    }
  }

  offers = db.matches_driven_by(household_id).map(id => (id, db.saved_match(id)))
  prove every id: Text {
    every at: Moment {
      needed_among(offers, id, at) == needed_at(db, id, household_id, at)
    }
  } by {
    promises.counts_every_offer(offers, db, id, household_id, at)
  }

  offers
}

// The times in this match's trip at which a car leaves, and there are too few drivers.
fn short_moments(
  offers: [(Text, Match)],
  match_id: Str,
  game: Match,
  drivers: DriverCount,
) -> List<Moment> {
  claim result.is_empty() == every at: Moment {
    if shortages.is_under_way(game, at) { needed_among(offers, match_id, at) <= drivers }
  }

  departures = ([game.leaves_at()] + offers.map(((_, other)) => other.leaves_at())).filter(
    at => game.trip_includes(at)
  )

  // No moment needs more drivers than the last departure before it.
  prove every at: Moment {
    if shortages.is_under_way(game, at) {
      any left in departures {
        needed_among(offers, match_id, at) <= needed_among(offers, match_id, left)
      }
    }
  } by {
    prove departures.has(game.leaves_at())
    last = departures.filter(left => left <= at).max() else at
    prove departures.has(last) and game.leaves_at() <= last <= at
    prove every (_, other) in offers {
      if shortages.is_under_way(other, at) { shortages.is_under_way(other, last) }
    }

    prove needed_among(offers, match_id, at) <= needed_among(offers, match_id, last)
  }

  departures.filter(at => drivers_needed(offers, match_id, at) > drivers)
}

fn drivers_needed(offers: [(Text, Match)], match_id: Str, at: Moment) -> Int {
  claim result == needed_among(offers, match_id, at)

  1 + offers.count(((id, other)) => other.trip_includes(at) and id != match_id)
}
