// A household's week: its clashes, and all of its children's matches.
import calls
import time { Date }
import zone { LocalTime }
import server/backend { Now, User }
import ./access { Parent }
import ./clashes { Clash, Outing, Player }
import ./club_time
import ./matches { Fixture }
import ./period
import ./requests { Request }
import ./rows { Phase }
import ./state { State }
import ./transport { OpenCar, OwnCar, Ride }

// `position` gives the child's color.
pub data WeekPlayer { key id: Text, name: Text, position: Int, ride: Ride? }

pub data WeekMatch {
  fixture: Fixture,
  phase: Phase,
  players: List<WeekPlayer>,
  needs_driver: Bool,
  open_cars: List<OpenCar>,
  own_car: OwnCar?,
  may_offer: Bool,
  requests: List<Request>,  // other families'
  has_asked: Bool,
}

// `trips` are the matches that compete for a driver.
pub data WeekClash { from: LocalTime, until: LocalTime, needed: Int, trips: List<WeekMatch> }

pub data Week {
  monday: Date,
  today: Date,
  drivers: Int,
  has_players: Bool,  // whether any child is in a team
  clashes: List<WeekClash>,
  matches: List<WeekMatch>,
  clashes_next_week: Int,
}

// The week that has `day` in it, or else today. It's none for a member who has no household.
export query of(user: User, now: Now, db: State, day: Date?) -> Week? {
  // A suggested ride always goes to the match that it's shown with, in the list and in a clash.
  claim if succeeds and result is some(shown) {
    db.parents.row(user.id) is some(household_id)
      and suggest_only_their_own_cars(shown.matches, db, household_id)
      and every clash in shown.clashes {
        suggest_only_their_own_cars(clash.trips, db, household_id)
      }
  }

  parent = try access.as_parent(db, access.member(user))
  today = club_time.date_of(now)
  monday = (day else today).monday()
  (start, end, next_end) =
    (start_of_week(monday, 0), start_of_week(monday, 1), start_of_week(monday, 2))

  this_week = period.of(db, parent, start, end)
  Week {
    monday,
    today,
    drivers: parent.household(db).drivers,
    has_players: parent.children(db).any(((_, child)) => not child.team_ids.is_empty()),
    clashes: shown_clashes(db, parent, now, this_week.clashes, this_week.nearby),
    matches: shown_matches(db, parent, now, this_week.outings),
    clashes_next_week: period.of(db, parent, end, next_end).clashes.size,
  }
}

spec fn suggest_only_their_own_cars(games: [WeekMatch], db: State, household_id: Str) -> Bool {
  every game in games {
    every open in game.open_cars { open.goes_to(game.fixture.id, db, household_id) }
  }
}

fn start_of_week(monday: Date, weeks_later: Int) -> Moment {
  date = monday.plus_days(7 * weeks_later) else fail calls.not_found("There's no such week.")
  club_time.start_of(date)
}

fn shown_clashes(
  db: State,
  parent: Parent,
  now: Moment,
  found: [Clash],
  nearby: [Outing],
) -> List<WeekClash> {
  claim every clash in result {
    suggest_only_their_own_cars(clash.trips, db, parent.household_id)
  }

  var shown = List<WeekClash>()
  for clash in found {
    shown.push(WeekClash {
      from: club_time.local(clash.from),
      until: club_time.local(clash.until),
      needed: clash.needed,
      trips: shown_matches(db, parent, now, nearby.filter(outing => outing.is_part_of(clash))),
    })
  }

  shown
}

fn shown_matches(db: State, parent: Parent, now: Moment, found: [Outing]) -> List<WeekMatch> {
  claim suggest_only_their_own_cars(result, db, parent.household_id)

  var shown = List<WeekMatch>()
  for outing in found { shown.push(shown_match(db, parent, now, outing)) }
  shown
}

fn shown_match(db: State, parent: Parent, now: Moment, outing: Outing) -> WeekMatch {
  claim every open in result.open_cars { open.goes_to(result.fixture.id, db, parent.household_id) }

  Outing { match_id, game, players, offers_seats } = outing
  is_open = game.phase(now) is :upcoming and not game.is_canceled
  could_use_seat = is_open and players.any(player => not player.has_ride)
  could_drive = parent.household(db).drivers > 0 and players.all(player => not player.has_ride)
  asking = if is_open { requests.open_for(db, match_id, game) } else { [] }
  WeekMatch {
    fixture: matches.fixture_of(db, match_id, game),
    phase: game.phase(now),
    players: players.map(player => shown_player(db, parent, match_id, player)),
    needs_driver: outing.needs_driver(),
    open_cars: if could_use_seat { transport.open_cars(db, parent, match_id) } else { [] },
    own_car: transport.own_car(db, parent, match_id),
    may_offer: is_open and could_drive and not offers_seats,
    requests: asking.filter(request => request.household_id != parent.household_id),
    has_asked: asking.any(request => request.household_id == parent.household_id),
  }
}

fn shown_player(db: State, parent: Parent, match_id: Str, player: Player) -> WeekPlayer {
  children = parent.children(db)
  position =
    children.find_where(((id, _)) => id == player.child_id) else panic("a player is a child")
  WeekPlayer {
    id: player.child_id,
    name: parent.child_name(db, player.child_id),
    position,
    ride: transport.ride_of(db, parent, match_id, player.child_id),
  }
}
