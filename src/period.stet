// A household's matches and clashes over some days, for its week or its calendar feed.
import ./access { Parent }
import ./clashes { Clash, Outing }
import ./outings
import ./rows
import ./shortages
import ./state { State }

// A clash may run on outside the period, so `nearby` also has the outings on either side.
pub data Period { outings: List<Outing>, clashes: List<Clash>, nearby: List<Outing> }

// The matches that start from `from` up to `until`, and each clash that one of them is in.
pub fn of(db: State, parent: Parent, from: Moment, until: Moment) -> Period {
  claim outings.are_all_between(result.outings, db, parent.household_id, from, until)
  claim if db.has_short_matches() {
    shortages.are_the_clashes(result.clashes, db, parent.household_id, from, until)
  }

  claim result.has_all_trips(db, parent.household_id)

  usual = parent.household(db).drivers
  var margin = 48h
  loop {
    invariant margin >= 48h

    // These are all the trips that can be under way within the margin.
    (earliest, latest) = (from - margin, until + margin)
    nearby = outings.between(
      db,
      parent,
      earliest - rows.longest_match - rows.longest_travel,
      latest + rows.longest_travel,
    )
    inside = nearby.filter(outing => from <= outing.game.starts < until)
    found = involving(
      inside,
      clashes.find(nearby, date => db.driver_days.get((parent.household_id, date)) else usual),
    )
    if found.all(clash => earliest < clash.from and clash.until < latest) {
      spec household_id = parent.household_id
      prove every outing in nearby {
        outing.needs_driver() == shortages.is_trip(db, household_id, outing.match_id, outing.game)
      } by {
        shortages.needs_driver_for_trip(outing, db, household_id)
      }

      // Within the margin, the nearby trips count the same as all of the saved ones.
      prove every at: Moment {
        if db.has_short_matches() and earliest <= at < latest {
          clashes.trips_under_way(nearby, at) == shortages.trips_at(db, household_id, at)
        }
      } by {
        shortages.counts_every_trip(nearby, db, household_id, earliest, latest, at)
      }

      prove every clash in found {
        if db.has_short_matches() { shortages.is_clash(clash, db, household_id) }
      }

      return Period { outings: inside, clashes: found, nearby }
    }

    // A clash may go on past the margin, as at a tournament of several days.
    margin = margin * 2
  }
}

fn involving(some_outings: [Outing], all_clashes: [Clash]) -> List<Clash> {
  claim if clashes.are_in_order(all_clashes) { clashes.are_in_order(result) }
  claim every clash: Clash {
    result.has(clash)
      == (all_clashes.has(clash) and any outing in some_outings { outing.is_part_of(clash) })
  }

  all_clashes.filter(clash => some_outings.any(outing => outing.is_part_of(clash)))
}

// Whether `nearby` agrees with the saved rows, and has every trip of each of the clashes.
pub spec fn Period.has_all_trips(self, db: State, household_id: Str) -> Bool {
  @nearby.all_distinct(outing => outing.match_id)
    and (every outing in @nearby { outings.is_as_saved(outing, db, household_id) })
    and if db.has_short_matches() {
      every clash in @clashes { has_trips_of(@nearby, clash, db, household_id) }
    }
}

pub spec fn has_trips_of(nearby: [Outing], clash: Clash, db: State, household_id: Str) -> Bool {
  every id: Text {
    if shortages.is_in_clash(id, clash, db, household_id) {
      any outing in nearby { outing.match_id == id }
    }
  }
}
