// What the rule about overbooked offers says of the saved rows. Only claims use this, and it shares
// no helper with the code that they check, apart from the Dutch date of a moment.
import time { Date }
import ./club_time
import ./rows { Match }
import ./shortages { drivers_at, is_under_way }
import ./state { State }

// At some moment of this match's trip, it and the household's other offers outnumber that day's
// drivers.
pub spec fn lacks_driver(db: State, match_id: Str, household_id: Str) -> Bool {
  db.matches.row(match_id) is some(game)
    and db.households.row(household_id) is not none
    and any at: Moment {
      is_under_way(game, at)
        and needed_at(db, match_id, household_id, at) > drivers_at(db, household_id, at)
    }
}

// Whether there's such an offer, it's overbooked, and its match isn't over.
pub spec fn is_at_risk(db: State, match_id: Str, household_id: Str, now: Moment) -> Bool {
  has_offer(db, match_id, household_id)
    and db.matches.row(match_id) is some(game)
    and now < game.ends
    and lacks_driver(db, match_id, household_id)
}

pub spec fn is_trip_on(game: Match, date: Date) -> Bool {
  any at: Moment { is_under_way(game, at) and club_time.date_of(at) == date }
}

pub spec fn has_trip_on(db: State, match_id: Str, date: Date) -> Bool {
  db.matches.row(match_id) is some(game) and is_trip_on(game, date)
}

// Whether a change leaves a household with an offer at risk that wasn't before.
pub spec fn adds_risk(before: State, after: State, now: Moment) -> Bool {
  any key: (Text, Text) {
    before.households.row(key.1) is not none
      and is_at_risk(after, key.0, key.1, now)
      and not is_at_risk(before, key.0, key.1, now)
  }
}

// One driver for this match, and one for each other offer, counted over all of the club's matches.
pub spec fn needed_at(db: State, match_id: Str, household_id: Str, at: Moment) -> Int {
  1 + db.matches.entries().count(((id, game)) => {
    id != match_id and has_offer(db, id, household_id) and is_under_way(game, at)
  })
}

pub spec fn needed_among(offers: [(Text, Match)], match_id: Str, at: Moment) -> Int {
  1 + offers.count(((id, game)) => id != match_id and is_under_way(game, at))
}

pub spec fn are_the_offers(offers: [(Text, Match)], db: State, household_id: Str) -> Bool {
  offers.all_distinct(it => it.0)
    and (every (id, game) in offers {
      db.matches.row(id) == game and has_offer(db, id, household_id)
    })
    and every id: Text {
      if has_offer(db, id, household_id) {
        any it in offers { it.0 == id }
      }
    }
}

spec fn has_offer(db: State, match_id: Str, household_id: Str) -> Bool {
  db.cars.row((match_id, household_id)) is not none
}

// Whether the household has offered seats to this match, and is on that trip.
spec fn is_driving(db: State, match_id: Str, household_id: Str, at: Moment) -> Bool {
  has_offer(db, match_id, household_id)
    and db.matches.row(match_id) is some(game)
    and is_under_way(game, at)
}

spec fn offers_at(db: State, household_id: Str, at: Moment) -> Int {
  db.matches.entries()
    .count(((id, game)) => has_offer(db, id, household_id) and is_under_way(game, at))
}

// ## Lemmas

pub proof fn counts_every_offer(
  offers: [(Text, Match)],
  db: State,
  match_id: Str,
  household_id: Str,
  at: Moment,
) {
  require are_the_offers(offers, db, household_id)
  claim needed_among(offers, match_id, at) == needed_at(db, match_id, household_id, at)

  gathered = offers.filter(((id, game)) => id != match_id and is_under_way(game, at))
  saved = db.matches.entries().filter(((id, game)) => {
    id != match_id and has_offer(db, id, household_id) and is_under_way(game, at)
  })

  // Each list has every match of the other, and none twice, so they're of one size.
  prove db.matches.entries().all_distinct(it => it.0)
  prove every (id, _) in saved {
    any it in gathered { it.0 == id }
  }

  prove every (id, _) in gathered {
    any it in saved { it.0 == id }
  }

  pigeonhole(gathered, it => it.0, saved.map(it => it.0))
  pigeonhole(saved, it => it.0, gathered.map(it => it.0))
}

// Making or changing an offer doesn't alter whether that one is overbooked.
pub proof fn ignores_own_car(before: State, after: State, match_id: Str, household_id: Str) {
  require identical(after.matches, before.matches)
    and identical(after.households, before.households)
    and identical(after.driver_days, before.driver_days)
  require after.cars.differs_only_at(before.cars, (match_id, household_id))
  claim lacks_driver(after, match_id, household_id) == lacks_driver(before, match_id, household_id)

  prove every at: Moment {
    needed_at(after, match_id, household_id, at) == needed_at(before, match_id, household_id, at)
  }
}

// All the offers that share a moment need the same number of drivers then.
proof fn needs_one_for_each_offer(db: State, match_id: Str, household_id: Str, at: Moment) {
  require is_driving(db, match_id, household_id, at)
  claim needed_at(db, match_id, household_id, at) == offers_at(db, household_id, at)

  saved = db.matches.entries()
  prove saved.all_distinct(it => it.0)
  prove any it in saved { it.0 == match_id }
  count_differs_at(
    saved,
    saved.find_where(it => it.0 == match_id) else 0,
    ((id, game)) => has_offer(db, id, household_id) and is_under_way(game, at),
    ((id, game)) => id != match_id and has_offer(db, id, household_id) and is_under_way(game, at),
  )
}

// While no match changes, there are only two ways to put an offer at risk: to make one that's
// overbooked, or to take away a driver that one needs.
pub proof fn ways_to_add_risk(before: State, after: State, now: Moment) {
  claim if identical(after.matches, before.matches) and adds_risk(before, after, now) {
    any key: (Text, Text) {
      is_new_and_overbooked(before, after, key.0, key.1)
        or (has_fewer_drivers(before, after, key.0, key.1) and is_at_risk(after, key.0, key.1, now))
    }
  }

  prove every key: (Text, Text) {
    every at: Moment {
      if identical(after.matches, before.matches)
          and becomes_short(before, after, key.0, key.1, at) {
        any id: Text { is_new_and_overbooked(before, after, id, key.1) }
      }
    }
  } by {
    takes_a_new_offer(before, after, key.0, key.1, at)
  }
}

proof fn takes_a_new_offer(
  before: State,
  after: State,
  match_id: Str,
  household_id: Str,
  at: Moment,
) {
  require identical(after.matches, before.matches)
  require becomes_short(before, after, match_id, household_id, at)
  claim any id: Text { is_new_and_overbooked(before, after, id, household_id) }

  prove any (id, _) in after.matches.entries() {
    not has_offer(before, id, household_id) and is_driving(after, id, household_id, at)
  }

  prove every id: Text {
    if is_driving(after, id, household_id, at) {
      needed_at(after, id, household_id, at) == offers_at(after, household_id, at)
    }
  } by {
    needs_one_for_each_offer(after, id, household_id, at)
  }
}

spec fn is_new_and_overbooked(
  before: State,
  after: State,
  match_id: Str,
  household_id: Str,
) -> Bool {
  not has_offer(before, match_id, household_id)
    and has_offer(after, match_id, household_id)
    and lacks_driver(after, match_id, household_id)
}

// At some moment of this match's trip, the household has fewer drivers than it had.
spec fn has_fewer_drivers(before: State, after: State, match_id: Str, household_id: Str) -> Bool {
  before.households.row(household_id) is not none
    and after.matches.row(match_id) is some(game)
    and any at: Moment {
      is_under_way(game, at)
        and drivers_at(after, household_id, at) < drivers_at(before, household_id, at)
    }
}

// The drivers that the household now has were enough at this moment of the trip, and no longer are.
spec fn becomes_short(
  before: State,
  after: State,
  match_id: Str,
  household_id: Str,
  at: Moment,
) -> Bool {
  is_driving(after, match_id, household_id, at)
    and after.households.row(household_id) is not none
    and needed_at(before, match_id, household_id, at) <= drivers_at(after, household_id, at)
    and needed_at(after, match_id, household_id, at) > drivers_at(after, household_id, at)
}
