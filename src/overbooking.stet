// Whether a household has promised more drivers than it has. Unlike a clash, this only counts the
// trips that it has offered seats on.
import time { Date }
import ./access { Parent }
import ./club_time
import ./promises { is_at_risk, lacks_driver, needed_among, needed_at }
import ./rows { Match }
import ./shortages
import ./state { State }

// Whether the household's offer to this match is overbooked, or would be if it made one.
pub fn is_overbooked(db: State, match_id: Str, household_id: Str) -> Bool {
  claim result == lacks_driver(db, match_id, household_id)

  offers = offers_of(db, household_id)
  not short_moments(db, household_id, offers, match_id, db.saved_match(match_id)).is_empty()
}

// The matches of the household's other offers that compete with this one for too few drivers.
pub fn rivals(db: State, parent: Parent, match_id: Str) -> List<Match> {
  offers = offers_of(db, parent.household_id)
  short = short_moments(db, parent.household_id, offers, match_id, db.saved_match(match_id))
  offers
    .filter(((id, other)) => id != match_id and short.any(at => other.trip_includes(at)))
    .map(((_, other)) => other)
}

// The matches of a household's overbooked offers, apart from those that are over. With `on`, it's
// only those whose trip is partly or wholly on that date.
pub fn matches_at_risk(db: State, household_id: Str, now: Moment, on: Date? = none) -> List<Match> {
  claim result.is_empty() == every id: Text {
    not is_at_risk(db, id, household_id, now)
      or (on is some(date) and not promises.has_trip_on(db, id, date))
  }

  offers = offers_of(db, household_id)
  offers
    .filter(((id, game)) => {
      game.phase(now) is not :over
        and (on is not some(date) or trip_dates(game).has(date))
        and not short_moments(db, household_id, offers, id, game).is_empty()
    })
    .map(((_, game)) => game)
}

// The dates that a match's trip is partly or wholly on, in order. One may come twice.
pub fn trip_dates(game: Match) -> List<Date> {
  claim every date: Date { result.has(date) == promises.is_trip_on(game, date) }

  club_time.date_starts(game.leaves_at(), game.is_back_at()).map(club_time.date_of)
}

// The matches that a household has offered seats to, by id.
fn offers_of(db: State, household_id: Str) -> List<(Text, Match)> {
  require db.households.has(household_id)
  claim promises.are_the_offers(result, db, household_id)
  claim every id: Text {
    every at: Moment {
      needed_among(result, id, at) == needed_at(db, id, household_id, at)
    }
  }

  offers = db.matches_driven_by(household_id).map(id => (id, db.saved_match(id)))
  prove every id: Text {
    every at: Moment {
      needed_among(offers, id, at) == needed_at(db, id, household_id, at)
    }
  } by {
    promises.counts_every_offer(offers, db, id, household_id, at)
  }

  offers
}

// The times in this match's trip at which a car leaves or a day begins, and there are too few
// drivers.
fn short_moments(
  db: State,
  household_id: Str,
  offers: [(Text, Match)],
  match_id: Str,
  game: Match,
) -> List<Moment> {
  claim result.is_empty() == every at: Moment {
    if shortages.is_under_way(game, at) {
      needed_among(offers, match_id, at) <= shortages.drivers_at(db, household_id, at)
    }
  }

  date_starts = club_time.date_starts(game.leaves_at(), game.is_back_at())
  changes = (date_starts + offers.map(((_, other)) => other.leaves_at())).filter(
    at => game.trip_includes(at)
  )

  // A moment has the drivers of the last of those before it, and needs no more.
  prove every at: Moment {
    if shortages.is_under_way(game, at) {
      any change in changes {
        needed_among(offers, match_id, at) <= needed_among(offers, match_id, change)
          and club_time.date_of(at) == club_time.date_of(change)
      }
    }
  } by {
    prove changes.has(game.leaves_at())
    last = changes.filter(change => change <= at).max() else at
    prove changes.has(last) and game.leaves_at() <= last <= at
    prove every (_, other) in offers {
      if shortages.is_under_way(other, at) { shortages.is_under_way(other, last) }
    }

    prove needed_among(offers, match_id, at) <= needed_among(offers, match_id, last)
  }

  changes.filter(at => {
    drivers_needed(offers, match_id, at) > db.drivers_on(household_id, club_time.date_of(at))
  })
}

fn drivers_needed(offers: [(Text, Match)], match_id: Str, at: Moment) -> Int {
  claim result == needed_among(offers, match_id, at)

  1 + offers.count(((id, other)) => other.trip_includes(at) and id != match_id)
}
