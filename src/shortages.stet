// What the rule about clashes says of the saved rows. Only claims use this, and it shares no helper
// with the code that they check, apart from the Dutch date of a moment.
import ./clashes { Clash, Outing }
import ./club_time
import ./outings
import ./rows { Match }
import ./state { State }

// Whether the household has to drive to this match.
pub spec fn is_trip(db: State, household_id: Str, match_id: Str, game: Match) -> Bool {
  not game.is_canceled
    and (db.cars.row((match_id, household_id)) is not none
      or outings.has_child_to_bring(db, household_id, match_id, game))
}

pub spec fn is_under_way(game: Match, at: Moment) -> Bool {
  game.starts - 1m * game.travel_minutes <= at < game.ends + 1m * game.travel_minutes
}

// This counts over all of the club's matches, so it needs no margin.
pub spec fn trips_at(db: State, household_id: Str, at: Moment) -> Int {
  db.matches.entries()
    .count(((id, game)) => is_trip(db, household_id, id, game) and is_under_way(game, at))
}

// The number that the household has set for that Dutch date, or else its usual one.
pub spec fn drivers_at(db: State, household_id: Str, at: Moment) -> Int {
  db.driver_days.row((household_id, club_time.date_of(at)))
    else db.households.row(household_id)?.drivers
    else 0
}

spec fn missing_at(db: State, household_id: Str, at: Moment) -> Int {
  trips_at(db, household_id, at) - drivers_at(db, household_id, at)
}

pub spec fn is_short(db: State, household_id: Str, at: Moment) -> Bool {
  db.households.row(household_id) is not none and missing_at(db, household_id, at) > 0
}

// Drivers are short from its start to its end, and not just before or after. It gives the trips
// and the drivers at the first of the moments when most are missing.
pub spec fn is_clash(clash: Clash, db: State, household_id: Str) -> Bool {
  (every at: Moment {
    if clash.from <= at < clash.until {
      is_short(db, household_id, at)
        and missing_at(db, household_id, at) <= clash.needed - clash.available
    }
  })
    and (any worst: Moment {
      clash.from <= worst < clash.until
        and trips_at(db, household_id, worst) == clash.needed
        and drivers_at(db, household_id, worst) == clash.available
        and every at: Moment {
          if clash.from <= at < worst {
            missing_at(db, household_id, at) < clash.needed - clash.available
          }
        }
    })
    and (every at: Moment {
      if at.micros() + 1 == clash.from.micros() or at == clash.until {
        not is_short(db, household_id, at)
      }
    })
}

// Whether the match is one of the trips that compete for a driver in this clash.
pub spec fn is_in_clash(match_id: Str, clash: Clash, db: State, household_id: Str) -> Bool {
  db.matches.row(match_id) is some(game)
    and is_trip(db, household_id, match_id, game)
    and game.starts - 1m * game.travel_minutes < clash.until
    and clash.from < game.ends + 1m * game.travel_minutes
}

pub spec fn starts_between(db: State, match_id: Str, from: Moment, until: Moment) -> Bool {
  db.matches.row(match_id) is some(game) and from <= game.starts < until
}

// Whether these are the clashes of the matches that start from `from` up to `until`: each of them
// once, in order, and no others.
pub spec fn are_the_clashes(
  found: [Clash],
  db: State,
  household_id: Str,
  from: Moment,
  until: Moment,
) -> Bool {
  (every clash in found {
    is_clash(clash, db, household_id) and any id: Text {
      starts_between(db, id, from, until) and is_in_clash(id, clash, db, household_id)
    }
  })
    and clashes.are_in_order(found)
    and every id: Text {
      every at: Moment {
        if db.matches.row(id) is some(game)
            and from <= game.starts < until
            and is_trip(db, household_id, id, game)
            and is_under_way(game, at)
            and is_short(db, household_id, at) {
          any clash in found { clash.from <= at < clash.until }
        }
      }
    }
}

// ## Lemmas

pub proof fn needs_driver_for_trip(outing: Outing, db: State, household_id: Str) {
  require outings.is_as_saved(outing, db, household_id)
  claim outing.needs_driver() == is_trip(db, household_id, outing.match_id, outing.game)
}

// A trip begins at most 5 hours before its match starts, and ends at most 30 hours after it starts.
pub proof fn counts_every_trip(
  nearby: [Outing],
  db: State,
  household_id: Str,
  earliest: Moment,
  latest: Moment,
  at: Moment,
) {
  require db.has_short_matches() and earliest <= at < latest
  require outings.are_all_between(nearby, db, household_id, earliest - 25h - 5h, latest + 5h)
  claim clashes.trips_under_way(nearby, at) == trips_at(db, household_id, at)

  prove every outing in nearby {
    outing.needs_driver() == is_trip(db, household_id, outing.match_id, outing.game)
  } by {
    needs_driver_for_trip(outing, db, household_id)
  }

  gathered = nearby.filter(it => it.needs_driver() and is_under_way(it.game, at))
  saved = db.matches.entries()
    .filter(((id, game)) => is_trip(db, household_id, id, game) and is_under_way(game, at))

  // Each list has every match of the other, and none twice, so they're of one size.
  prove db.matches.entries().all_distinct(it => it.0)
  prove every (_, game) in saved { earliest - 25h - 5h <= game.starts < latest + 5h }
  prove every (id, _) in saved {
    any it in gathered { it.match_id == id }
  }

  prove every it in gathered {
    any row in saved { row.0 == it.match_id }
  }

  pigeonhole(gathered, it => it.match_id, saved.map(it => it.0))
  pigeonhole(saved, it => it.0, gathered.map(it => it.match_id))
}
