// A household's week: its clashes, and all of its children's matches.
import calls
import time { Date }
import zone { LocalTime }
import server/backend { Now, User }
import ../share/plan { Plan }
import ./access { Parent }
import ./clashes { Clash, Outing, Player }
import ./club_time
import ./days { ShownDay }
import ./matches { Fixture }
import ./outings
import ./overbooking
import ./period { Period }
import ./promises
import ./requests { Request }
import ./roles { Role }
import ./rows { Phase }
import ./shortages
import ./state { State }
import ./transport { OpenCar, OwnCar, Ride }

// `position` gives the child's color.
pub data WeekPlayer { key id: Text, name: Text, position: Int, ride: Ride?, plan: Plan? }

pub data WeekMatch {
  fixture: Fixture,
  phase: Phase,
  players: List<WeekPlayer>,
  needs_driver: Bool,
  open_cars: List<OpenCar>,
  own_car: OwnCar?,
  may_offer: Bool,
  requests: List<Request>,  // other families'
  has_asked: Bool,
}

// `trips` are the matches that compete for a driver.
pub data WeekClash {
  from: LocalTime,
  until: LocalTime,
  needed: Int,
  available: Int,
  trips: List<WeekMatch>,
}

pub data Week {
  monday: Date,
  today: Date,
  drivers: Int,  // the usual number
  days: List<ShownDay>,
  has_players: Bool,  // whether any child is in a team
  clashes: List<WeekClash>,
  matches: List<WeekMatch>,
  clashes_next_week: Int,
}

// The week that has `day` in it, or else today. It's none for a member who has no household.
export query of(user: User, now: Now, db: State, day: Date?) -> Week? {
  // Every parent gets the week that they asked for, if the calendar has it and the next.
  claim succeeds
    == (user.role >= Role.member.rank()
      and (db.parents.row(user.id) is none
        or (day else club_time.date_of(now)).monday().plus_days(14) is not none))
  claim if succeeds { (result is none) == (db.parents.row(user.id) is none) }
  claim if succeeds and result is some(shown) and db.parents.row(user.id) is some(household_id) {
    shown.monday == (day else club_time.date_of(now)).monday()
      and shown.drivers == db.households.row(household_id)?.drivers
      and lists_the_matches(shown.matches, db, household_id, shown.monday)
  }

  // It shows exactly the clashes that its matches are in, and counts those of the week after.
  claim if succeeds
      and result is some(shown)
      and db.parents.row(user.id) is some(household_id)
      and db.has_short_matches() {
    (any found: List<Clash> {
      are_clashes_of_week(found, db, household_id, shown.monday, 0)
        and show_clashes(shown.clashes, found, db, household_id)
    })
      and any found: List<Clash> {
        are_clashes_of_week(found, db, household_id, shown.monday, 1)
          and shown.clashes_next_week == found.size
      }
  }

  // The rides that are suggested with a match, in the list or in a clash, are its open cars. The
  // household's own car and its children's rides are marked exactly while they're at risk, and each
  // child has the plan that's saved.
  claim if succeeds and result is some(shown) {
    db.parents.row(user.id) is some(household_id)
      and show_the_right_cars(shown.matches, db, household_id, now)
      and every clash in shown.clashes { show_the_right_cars(clash.trips, db, household_id, now) }
  }

  parent = try access.as_parent(db, access.member(user))
  today = club_time.date_of(now)
  monday = (day else today).monday()
  (start, end, next_end) =
    (start_of_week(monday, 0), start_of_week(monday, 1), start_of_week(monday, 2))

  sunday = monday.plus_days(6) else panic("the next week has been found")
  this_week = period.of(db, parent, start, end)
  Week {
    monday,
    today,
    drivers: parent.household(db).drivers,
    days: monday.through(sunday).map(date => days.shown(db, parent, date, now)),
    has_players: parent.children(db).any(((_, child)) => not child.team_ids.is_empty()),
    clashes: shown_clashes(db, parent, now, this_week),
    matches: shown_matches(db, parent, now, this_week.outings),
    clashes_next_week: period.of(db, parent, end, next_end).clashes.size,
  }
}

fn start_of_week(monday: Date, weeks_later: Int) -> Moment {
  date = monday.plus_days(7 * weeks_later) else fail calls.not_found("There's no such week.")
  club_time.start_of(date)
}

fn shown_clashes(db: State, parent: Parent, now: Moment, this_week: Period) -> List<WeekClash> {
  proved require this_week.has_all_trips(db, parent.household_id)
  claim if db.has_short_matches() {
    show_clashes(result, this_week.clashes, db, parent.household_id)
  }

  claim every clash in result {
    show_the_right_cars(clash.trips, db, parent.household_id, now)
  }

  var shown = List<WeekClash>()
  for clash in this_week.clashes {
    shown.push(shown_clash(db, parent, now, clash, this_week.nearby))
  }

  shown
}

fn shown_clash(
  db: State,
  parent: Parent,
  now: Moment,
  clash: Clash,
  nearby: [Outing],
) -> WeekClash {
  proved require nearby.all_distinct(outing => outing.match_id)
  proved require every outing in nearby { outings.is_as_saved(outing, db, parent.household_id) }
  claim if period.has_trips_of(nearby, clash, db, parent.household_id) {
    result.shows(clash, db, parent.household_id)
  }

  claim show_the_right_cars(result.trips, db, parent.household_id, now)

  prove every outing in nearby {
    outing.is_part_of(clash)
      == shortages.is_in_clash(outing.match_id, clash, db, parent.household_id)
  } by {
    shortages.needs_driver_for_trip(outing, db, parent.household_id)
  }

  WeekClash {
    from: club_time.local(clash.from),
    until: club_time.local(clash.until),
    needed: clash.needed,
    available: clash.available,
    trips: shown_matches(db, parent, now, nearby.filter(outing => outing.is_part_of(clash))),
  }
}

fn shown_matches(db: State, parent: Parent, now: Moment, found: [Outing]) -> List<WeekMatch> {
  proved require every outing in found { outings.is_as_saved(outing, db, parent.household_id) }
  claim result.size == found.size
    and every i in 0..found.size { result[i].fixture.id == found[i].match_id }
  claim show_the_right_cars(result, db, parent.household_id, now)

  var shown = List<WeekMatch>()
  for outing in found { shown.push(shown_match(db, parent, now, outing)) }
  shown
}

fn shown_match(db: State, parent: Parent, now: Moment, outing: Outing) -> WeekMatch {
  proved require outings.is_as_saved(outing, db, parent.household_id)
  claim result.fixture.id == outing.match_id
  claim result.suggests_the_right_cars(db, parent.household_id, now)
  claim result.marks_the_right_cars(db, parent.household_id, now)

  Outing { match_id, game, players, offers_seats } = outing
  is_open = game.phase(now) is :upcoming and not game.is_canceled
  could_use_seat = is_open and players.any(player => player.needs_seat())
  has_driver =
    overbooking.trip_dates(game).all(date => db.drivers_on(parent.household_id, date) > 0)
  could_drive = has_driver and players.all(player => not player.has_ride)
  asking = if is_open { requests.open_for(db, match_id, game) } else { [] }
  WeekMatch {
    fixture: matches.fixture_of(db, match_id, game),
    phase: game.phase(now),
    players: players.map(player => shown_player(db, parent, now, match_id, player)),
    needs_driver: outing.needs_driver(),
    open_cars: if could_use_seat { transport.open_cars(db, parent, match_id) } else { [] },
    own_car: transport.own_car(db, parent, match_id, now),
    may_offer: is_open and could_drive and not offers_seats,
    requests: asking.filter(request => request.household_id != parent.household_id),
    has_asked: asking.any(request => request.household_id == parent.household_id),
  }
}

fn shown_player(
  db: State,
  parent: Parent,
  now: Moment,
  match_id: Str,
  player: Player,
) -> WeekPlayer {
  claim result.id == player.child_id and result.plan == player.plan
  claim transport.is_their_ride(result.ride, db, match_id, player.child_id, now)

  children = parent.children(db)
  position =
    children.find_where(((id, _)) => id == player.child_id) else panic("a player is a child")
  WeekPlayer {
    id: player.child_id,
    name: parent.child_name(db, player.child_id),
    position,
    ride: transport.ride_of(db, parent, match_id, player.child_id, now),
    plan: player.plan,
  }
}

// ## What the claims mean

spec fn show_the_right_cars(games: [WeekMatch], db: State, household_id: Str, now: Moment) -> Bool {
  every game in games {
    game.suggests_the_right_cars(db, household_id, now)
      and game.marks_the_right_cars(db, household_id, now)
  }
}

spec fn WeekMatch.marks_the_right_cars(self, db: State, household_id: Str, now: Moment) -> Bool {
  id = @fixture.id
  (@own_car?.is_at_risk == true) == promises.is_at_risk(db, id, household_id, now)
    and every player in @players {
      transport.is_their_ride(player.ride, db, id, player.id, now)
        and player.plan == db.plans.row((household_id, player.id, id))
    }
}

// It suggests only cars to this match. While a child could still take a seat, it suggests them all.
spec fn WeekMatch.suggests_the_right_cars(self, db: State, household_id: Str, now: Moment) -> Bool {
  id = @fixture.id
  could_take_seat = db.matches.row(id) is some(game)
    and not game.is_canceled
    and now < game.starts - 1m * game.travel_minutes
    and outings.has_child_to_bring(db, household_id, id, game)

  (every open in @open_cars { open.goes_to(id, db, household_id) })
    and if could_take_seat {
      transport.leave_no_car_out(@open_cars, id, db, household_id)
    } else {
      @open_cars.is_empty()
    }
}

spec fn week_start(monday: Date, weeks_later: Int) -> Moment {
  club_time.start_of(monday.plus_days(7 * weeks_later) else monday)
}

spec fn are_clashes_of_week(
  found: [Clash],
  db: State,
  household_id: Str,
  monday: Date,
  weeks_later: Int,
) -> Bool {
  (from, until) = (week_start(monday, weeks_later), week_start(monday, weeks_later + 1))
  shortages.are_the_clashes(found, db, household_id, from, until)
}

// Whether these are the household's matches that start in that week, each once.
spec fn lists_the_matches(games: [WeekMatch], db: State, household_id: Str, monday: Date) -> Bool {
  (from, until) = (week_start(monday, 0), week_start(monday, 1))
  games.all_distinct(game => game.fixture.id) and every id: Text {
    (any game in games { game.fixture.id == id })
      == (db.matches.row(id) is some(saved)
        and from <= saved.starts < until
        and outings.is_theirs(db, household_id, id, saved))
  }
}

spec fn show_clashes(shown: [WeekClash], found: [Clash], db: State, household_id: Str) -> Bool {
  shown.size == found.size
    and every i in 0..found.size { shown[i].shows(found[i], db, household_id) }
}

// Whether this has the clash's times and counts of drivers, and each of its trips once.
spec fn WeekClash.shows(self, clash: Clash, db: State, household_id: Str) -> Bool {
  @from == club_time.local(clash.from)
    and @until == club_time.local(clash.until)
    and @needed == clash.needed
    and @available == clash.available
    and @trips.all_distinct(trip => trip.fixture.id)
    and every id: Text {
      (any trip in @trips { trip.fixture.id == id })
        == shortages.is_in_clash(id, clash, db, household_id)
    }
}
