// Three families and a coach do things in any order. After each step, every family's weeks, and its
// notices about cars, plans and requests, are compared with a plain model, which knows nothing of
// the server's code.
import calls { Edit, ExportCall, Seen }
import time
import zone { LocalTime }
import server/scenarios
import ../share/plan { Plan }
import ./car { PickupNote }
import ./children
import ./club { Club, away }
import ./families {
  Family, changing_household, clearing, go_away, marking, offering, own_household, set_day, taking,
  told, week_of, withdrawing,
}
import ./main { play }
import ./matches { Fixture }
import ./requests
import ./rides { Offer }
import ./transport { OwnCar }
import ./week { WeekClash, WeekMatch }
import ./rows

with scenarios

// ## When the matches are

// Dutch clocks are `ahead` of UTC until they change at `change`, and then `ahead_after`.
table Occasion   | monday: Str  | ahead: Duration | change: Str            | ahead_after: Duration {
  ordinary       | "2027-03-01" | 1h              | "2027-03-28T01:00:00Z" | 2h
  turn_of_week   | "2027-03-01" | 1h              | "2027-03-28T01:00:00Z" | 2h
  clocks_forward | "2027-03-22" | 1h              | "2027-03-28T01:00:00Z" | 2h
  clocks_back    | "2027-10-25" | 2h              | "2027-10-31T01:00:00Z" | 1h
}

// The times that a match can be moved to, earliest first, with the days counted from `monday`.
table Occasion.slots(self) -> [(Int, Str); 4] {
  :ordinary       => [(5, "10:00-11:00"), (5, "11:00-12:00"), (5, "12:00-13:00"), (6, "10:00-11:00")]
  :turn_of_week   => [(6, "22:00-23:00"), (6, "22:45-23:45"), (7, "00:00-01:00"), (7, "00:45-01:45")]
  :clocks_forward => [(5, "22:45-23:45"), (6, "00:30-01:30"), (6, "01:45-03:15"), (6, "03:30-04:30")]
  :clocks_back    => [(5, "22:45-23:45"), (6, "00:45-02:15"), (6, "02:30-03:00"), (6, "03:15-04:15")]
}

const travel_minutes: [rows.TravelMinutes; 4] = [0, 15, 30, 60]

fn utc(text: Str) -> Moment { time.parse(text) else panic("not a time") }

fn Occasion.date(self, day: Int) -> Text { "{time.date(utc("{@monday}T00:00:00Z") + 24h * day)}" }

// A time that the clocks show twice means the earlier.
fn Occasion.instant(self, day: Int, shown: Str) -> Moment {
  on_clock = utc("{@date(day)}T{shown}:00Z")
  if on_clock - @ahead < utc(@change) { on_clock - @ahead } else { on_clock - @ahead_after }
}

fn Occasion.local(self, at: Moment) -> LocalTime {
  on_clock = at + if at < utc(@change) { @ahead } else { @ahead_after }
  LocalTime { date: time.date(on_clock), time: time.time_of_day(on_clock) }
}

// ## The model

type Two = Int where 0 <= it <= 1
type Three = Int where 0 <= it <= 2
type Four = Int where 0 <= it <= 3

// Each team has one match. Each family has a child for each team, and one more, their sibling, who
// starts in the first two teams. In a step, child 0 is the team's own and child 1 is the sibling.
type Step =
  | offer(family: Three, team: Three, extra_seats: Two)
  | change_seats(family: Three, team: Three, extra_seats: Three)
  | change_meeting_place(family: Three, team: Three)
  | withdraw(family: Three, team: Three)
  | take_seat(family: Three, team: Three, child: Two, driver: Three)
  | give_back(family: Three, team: Three, child: Two, driver: Three)
  | ask(family: Three, team: Three)
  | stop_asking(family: Three, team: Three)
  | switch_team(family: Three, team: Three, child: Two)  // The child leaves the team, or joins it.
  | set_drivers(family: Three, drivers: Three)
  | mark(family: Three, team: Three, child: Two, plan: Plan?)
  | set_day(family: Three, after_saturday: Three, drivers: Three?)
  | go_away(family: Three, after_saturday: Three)
  | move(team: Three, slot: Four, travel: Four)
  | switch_ground(team: Three)  // The match gets a new place.
  | switch_match(team: Three)   // The match is canceled, or put back on.

type Steps = List<Step> where it.size <= 40

data Place {
  plays: Bool,
  driver: Int? = none,
  has_lost_ride: Bool = false,
  plan: Plan? = none,
  ended_plan: Plan? = none,
}

// What one family does about one team's match. `seats` is 0 if it offers none. `heard` has the
// seats that each family had in its car, just after that family last got in or out. `offers_heard`
// and `places_heard` have the drivers whose offer, or new meeting place, it has a notice of.
data Part {
  places: List<Place>,
  seats: Int = 0,
  is_asking: Bool = false,
  has_lost_request: Bool = false,
  heard: Map<Int, Int> = Map(),
  offers_heard: Set<Int> = Set(),
  places_heard: Set<Int> = Set(),
}

fn Part.has_player(self) -> Bool { @places.any(it => it.plays) }

fn Part.rides_with(self, driver: Int) -> Bool { @places.any(it => it.driver == driver) }

fn Part.on_foot(self) -> Int {
  @places.count(it => it.plays and it.driver is none and it.plan is none)
}

fn Part.seats_needed(self) -> Int {
  if @seats > 0 { 0 } else { @on_foot() }
}

// `parts` are by family.
data Game { slot: Int, travel: Int = 0, is_on: Bool = true, parts: List<Part> }

fn Game.seats_left(self, driver: Int) -> Int {
  @parts[driver].seats - @parts.sum(part => part.places.count(it => it.driver == driver))
}

fn Game.tell_driver(edit self, driver: Int, family: Int) {
  seats = @parts[family].places.count(it => it.driver == driver)
  @parts[driver].heard[family] = seats
}

fn Game.end_offer(edit self, driver: Int) {
  @parts[driver].seats = 0
  @parts[driver].heard = Map()
  for edit part in @parts {
    _ = part.offers_heard.swap_remove(driver)
    for edit place in part.places {
      if place.driver == driver { place = Place { ..place, driver: none, has_lost_ride: true } }
    }
  }
}

fn Game.end_rides(edit self) {
  for family in 0..3 {
    @end_offer(family)
    if @parts[family].is_asking { @parts[family].has_lost_request = true }
    @parts[family].is_asking = false
  }
}

fn Game.end_plans(edit self, kinds: [Plan]) {
  for edit part in @parts {
    for edit place in part.places {
      if place.plan is some(made) and kinds.has(made) {
        place = Place { ..place, plan: none, ended_plan: made }
      }
    }
  }
}

// `set_days` are by family and date.
data Model {
  occasion: Occasion,
  games: List<Game>,
  drivers: List<rows.DriverCount> = [1, 1, 2],
  set_days: Map<(Int, Text), Int> = Map(),
}

fn Model.drivers_on(self, family: Int, date: Text) -> Int {
  @set_days.get((family, date)) else @drivers[family]
}

fn Model.date_at(self, at: Moment) -> Text { "{@occasion.local(at).date}" }

fn Model.new(occasion: Occasion) -> Model {
  games = List.filled_by(3, team => {
    part = Part { places: [Place { plays: true }, Place { plays: team < 2 }] }
    Game { slot: if occasion is :ordinary { 0 } else { team + 1 }, parts: List.filled(3, part) }
  })

  Model { occasion, games }
}

// Returns whether the step should be accepted.
fn Model.apply(edit self, step: Step) -> Bool {
  match step {
    :offer(family, team, extra_seats) => {
      part = copy @games[team].parts[family]
      if part.seats > 0 or not part.has_player() or part.places.any(it => it.driver is not none) {
        return false
      }

      if not @games[team].is_on or @is_overbooked(family, team) { return false }
      @games[team].parts[family].seats = 1 + extra_seats
      for edit other in @games[team].parts {
        if other.is_asking and other.seats == 0 { _ = other.offers_heard.add(family) }
      }
    }
    :change_seats(family, team, extra_seats) => {
      was = @games[team].parts[family].seats
      added = 1 + extra_seats - was
      if was == 0 or @games[team].seats_left(family) + added < 0 { return false }
      if added > 0
          and (not @games[team].parts[family].has_player() or @is_overbooked(family, team)) {
        return false
      }

      @games[team].parts[family].seats += added
    }
    :change_meeting_place(family, team) => {
      if @games[team].parts[family].seats == 0 { return false }
      for edit other in @games[team].parts {
        if other.rides_with(family) { _ = other.places_heard.add(family) }
      }
    }
    :withdraw(family, team) => {
      if @games[team].parts[family].seats == 0 { return false }
      @games[team].end_offer(family)
    }
    :take_seat(family, team, child, driver) => {
      part = copy @games[team].parts[family]
      if not part.places[child].plays or part.places[child].driver is not none { return false }
      if part.places[child].plan is not none { return false }
      if part.seats > 0 or @games[team].seats_left(driver) == 0 { return false }
      if @is_overbooked(driver, team) { return false }
      @games[team].parts[family].places[child] = Place {
        ..part.places[child],
        driver,
        has_lost_ride: false,
      }

      @games[team].tell_driver(driver, family)
    }
    :give_back(family, team, child, driver) => {
      edit place = @games[team].parts[family].places[child]
      if place.driver != driver { return false }
      place.driver = none
      @games[team].tell_driver(driver, family)
    }
    :ask(family, team) => {
      if not @games[team].is_on or @games[team].parts[family].seats_needed() == 0 { return false }
      @games[team].parts[family].is_asking = true
      @games[team].parts[family].has_lost_request = false
    }
    :stop_asking(family, team) => @games[team].parts[family].is_asking = false
    :switch_team(family, team, child) => {
      edit place = @games[team].parts[family].places[child]
      rode_with = copy place.driver
      place = Place { ..place, plays: not place.plays, driver: none, plan: none }
      if rode_with is some(driver) { @games[team].tell_driver(driver, family) }
    }
    :set_drivers(family, drivers) => {
      was = @drivers[family]
      @drivers[family] = drivers
      if drivers < was and @offers(family).any(team => @is_overbooked(family, team)) {
        @drivers[family] = was
        return false
      }
    }
    :mark(family, team, child, plan) => {
      if not @games[team].is_on { return false }
      edit place = @games[team].parts[family].places[child]
      if not place.plays { return false }
      place.plan = plan
      if plan is not none {
        place.ended_plan = none
        if place.driver.take() is some(driver) { @games[team].tell_driver(driver, family) }
      }
    }
    :set_day(family, after_saturday, drivers) => {
      (date, was) = (@occasion.date(5 + after_saturday), copy @set_days)
      had = @drivers_on(family, date)
      if drivers is some(count) {
        @set_days[(family, date)] = count
      } else {
        _ = @set_days.swap_remove((family, date))
      }

      on_that_day = @offers(family).filter(team => @quarters(team).any(at => @date_at(at) == date))
      if @drivers_on(family, date) < had and on_that_day.any(team => @is_overbooked(family, team)) {
        @set_days = was
        return false
      }
    }
    :go_away(family, after_saturday) => {
      if not @apply(:set_day(family, after_saturday, 0)) { return false }
      for team in 0..3 {
        if @occasion.slots()[@games[team].slot].0 != 5 + after_saturday { continue }

        // That's refused for a canceled match, and for a child who isn't in the team.
        for child in 0..2 { _ = @apply(:mark(family, team, child, :not_playing)) }
      }
    }
    :switch_ground(team) => {
      if not @games[team].is_on { return false }
      @games[team].end_plans([:own_way])
    }
    :move(team, slot, travel) => {
      slots = @occasion.slots()
      edit game = @games[team]
      if not game.is_on { return false }
      if slots[slot].0 != slots[game.slot].0 {
        game.end_rides()
        game.end_plans([:not_playing, :own_way])
      }

      game.slot = slot
      game.travel = travel_minutes[travel]
    }
    :switch_match(team) => {
      @games[team].is_on = not @games[team].is_on
      @games[team].end_rides()
    }
  }

  for edit game in @games {
    for edit part in game.parts {
      if part.seats_needed() == 0 { part.is_asking = false }
      for driver in 0..3 {
        if not part.rides_with(driver) { _ = part.places_heard.swap_remove(driver) }
      }
    }
  }

  true
}

// When one leaves for a team's match, and when one is back.
fn Model.trip(self, team: Int) -> (Moment, Moment) {
  game = @games[team]
  (day, hours) = @occasion.slots()[game.slot]
  (starts, ends) = (@occasion.instant(day, hours[..5]), @occasion.instant(day, hours[6..]))
  (starts - 1m * game.travel, ends + 1m * game.travel)
}

fn Model.offers(self, family: Int) -> List<Int> {
  [0, 1, 2].filter(team => @games[team].parts[family].seats > 0)
}

// The start of each quarter of an hour in the trip to a team's match.
fn Model.quarters(self, team: Int) -> List<Moment> {
  (leaves, is_back) = @trip(team)
  List.filled_by((is_back - leaves).ms() / 900_000, i => leaves + 15m * i)
}

// Whether the family's offer is overbooked, or would be.
fn Model.is_overbooked(self, family: Int, team: Int) -> Bool {
  others = @offers(family).filter(other => other != team).map(other => @trip(other))
  @quarters(team).any(at => {
    1 + others.count(other => other.0 <= at < other.1) > @drivers_on(family, @date_at(at))
  })
}

// ## What a family should see

const team_names: [Str; 3] = ["MO12-1", "JO10-2", "MO16-3"]

fn child_name(team: Int, child: Int) -> Text {
  if child == 0 { "Child{team}" } else { "Sibling" }
}

data SeenClash { from: LocalTime, until: LocalTime, needed: Int, available: Int, teams: List<Text> }

data SeenMatch {
  team: Text,
  players: List<(Text, Text?)>,  // each with the family that drives them
  plans: List<Plan?>,
  needs_driver: Bool,
  open_cars: List<(Text, Int)>,
  own_car: (Int, Int)?,  // its seats and its riders
  is_own_car_at_risk: Bool,
  rides_at_risk: List<Text>,  // the family that drives each
  requests: List<(Text, Int)>,
  has_asked: Bool,
}

fn Model.week_of(self, team: Int) -> Int { @occasion.slots()[@games[team].slot].0 / 7 }

// The start and end of each trip that the family has to make, with its team.
fn Model.trips(self, family: Int) -> List<(Int, Moment, Moment)> {
  [0, 1, 2].filter(team => @needs_driver(family, team)).map(team => {
    (leaves, is_back) = @trip(team)
    (team, leaves, is_back)
  })
}

fn Model.needs_driver(self, family: Int, team: Int) -> Bool {
  part = @games[team].parts[family]
  @games[team].is_on and (part.seats > 0 or part.on_foot() > 0)
}

// This goes through the weekend a quarter of an hour at a time.
fn Model.clashes(self, family: Int, week: Int) -> List<SeenClash> {
  (trips, saturday) = (@trips(family), @occasion.instant(5, "00:00"))
  var found = List<SeenClash>(), from = saturday, needed = 0, available = 0, teams = List<Int>()
  for quarter in 0..3 * 96 {
    at = saturday + 15m * quarter
    out = trips.filter(trip => trip.1 <= at < trip.2).map(trip => trip.0)
    drivers = @drivers_on(family, @date_at(at))
    if out.size > drivers {
      if out.size - drivers > needed - available {
        needed = out.size
        available = drivers
      }

      teams.extend(out.filter(team => not teams.has(team)))
      continue
    }

    if teams.any(team => @week_of(team) == week) {
      found.push(SeenClash {
        from: @occasion.local(from),
        until: @occasion.local(at),
        needed,
        available,
        teams: teams.map(team => Text(team_names[team])).sorted(),
      })
    }

    from = at + 15m
    needed = 0
    available = 0
    teams.clear()
  }

  found
}

fn Model.matches(self, family: Int, week: Int) -> List<SeenMatch> {
  var found = List<SeenMatch>()
  for team, game in @games {
    part = game.parts[family]
    if @week_of(team) != week or not (part.seats > 0 or part.places.any(it => it.plays)) {
      continue
    }

    others = [0, 1, 2].filter(other => other != family)
    found.push(SeenMatch {
      team: team_names[team],
      players: [0, 1]
        .filter(child => part.places[child].plays)
        .map(child => (child_name(team, child), part.places[child].driver.map(it => "F{it}"))),
      plans: part.places.filter(it => it.plays).map(it => it.plan),
      needs_driver: @needs_driver(family, team),
      open_cars: others
        .filter(other => part.on_foot() > 0 and game.seats_left(other) > 0)
        .filter(other => not @is_overbooked(other, team))
        .map(other => ("F{other}", game.seats_left(other))),
      own_car: if part.seats > 0 {
        (part.seats, part.seats - game.seats_left(family))
      } else {
        none
      },
      is_own_car_at_risk: part.seats > 0 and @is_overbooked(family, team),
      rides_at_risk: part.places
        .filter_map(it => it.driver)
        .filter(it => @is_overbooked(it, team))
        .map(it => "F{it}"),
      requests: others
        .filter(other => game.parts[other].is_asking)
        .map(other => ("F{other}", game.parts[other].seats_needed())),
      has_asked: part.is_asking,
    })
  }

  found.sorted_by(it => it.team[..])
}

// How each notice of a lost ride, or of an ended plan or request, begins.
fn Model.losses(self, family: Int) -> List<Text> {
  var found = List<Text>()
  for team, game in @games {
    if game.parts[family].has_lost_request {
      found.push("Your request for a seat to {team_names[team]}")
    }

    for child, place in game.parts[family].places {
      if place.has_lost_ride {
        found.push("{child_name(team, child)} no longer has a ride to {team_names[team]}")
      }

      if place.ended_plan is some(ended) {
        found.push(
          "{child_name(team, child)} is no longer marked “{ended.label}” for {team_names[team]}"
        )
      }
    }
  }

  found.sorted()
}

// How each notice of another family's offer or meeting place begins.
fn Model.car_notices(self, family: Int) -> List<Text> {
  var found = List<Text>()
  for team, game in @games {
    for driver in game.parts[family].offers_heard {
      found.push("The F{driver} family has offered seats to {team_names[team]}")
    }

    for driver in game.parts[family].places_heard {
      found.push("The F{driver} family has changed where to meet for {team_names[team]}")
    }
  }

  found.sorted()
}

// Each is the family, the team and how many seats the notice gives.
fn Model.seat_notices(self, driver: Int) -> List<(Text, Text, Text)> {
  counts: [Str; 3] = ["no seats", "1 seat", "2 seats"]
  var found = List<(Text, Text, Text)>()
  for team, game in @games {
    for family, seats in game.parts[driver].heard {
      found.push(("F{family}", Text(team_names[team]), Text(counts[seats])))
    }
  }

  found
}

// ## The real club

// `child_ids` are by family, and then by team, with the sibling last.
data Real { club: Club, families: List<Family>, child_ids: List<List<Text>>, games: List<Fixture> }

fn Real.new(model: Model) -> Real {
  club = Club()
  teams = [club.girls, club.boys, club.juniors]
  families = List.filled_by(3, i => Family("F{i}", drivers: model.drivers[i]))
  child_ids = families.map(family => {
    List.filled_by(3, team => family.add_child(child_name(team, 0), [teams[team]]))
      + [family.add_child("Sibling", [club.girls, club.boys])]
  })

  games = List.filled_by(
    3,
    team => club.post(teams[team], details(model.occasion, model.games[team].slot, 0)),
  )
  Real { club, families, child_ids, games }
}

fn details(occasion: Occasion, slot: Int, travel: Int) -> matches.Details {
  (day, hours) = occasion.slots()[slot]
  away("Laren", occasion.date(day), hours, travel: travel_minutes[travel])
}

fn Real.child_id(self, family: Int, team: Int, child: Int) -> Text {
  @child_ids[family][if child == 0 { team } else { 3 }]
}

// Fails if the server refuses. `model` is as it was before the step.
fn Real.apply(edit self, step: Step, model: Model) {
  match step {
    :offer(family, team, extra_seats) => @send(family, offering(@games[team], 1 + extra_seats))
    :change_seats(family, team, extra_seats) => {
      was = @own_car(family, team)?.offer else Offer {}
      change = Edit.of(was, Offer { ..was, seats: 1 + extra_seats })
      _ = @families[family].parent.send(Server.rides.change_offer(@games[team].id, change))
    }
    :change_meeting_place(family, team) => {
      was = @own_car(family, team)?.offer else Offer {}
      note: PickupNote = if was.note == "Station" { "Church" } else { "Station" }
      change = Edit.of(was, Offer { ..was, note })
      _ = @families[family].parent.send(Server.rides.change_offer(@games[team].id, change))
    }
    :withdraw(family, team) => {
      riders = (@own_car(family, team)?.riders else []).map(rider => rider.child_id)
      @send(family, withdrawing(@games[team], riders))
    }
    :take_seat(family, team, child, driver) =>
      @send(family, taking(@games[team], @families[driver], @child_id(family, team, child)))
    :give_back(family, team, child, driver) => @send(
      family,
      Server.rides.give_back(@games[team].id, @families[driver].id, @child_id(family, team, child)),
    )
    :ask(family, team) => @send(family, Server.requests.ask(Seen.of(@games[team])))
    :stop_asking(family, team) => @send(family, Server.requests.stop_asking(@games[team].id))
    :switch_team(family, team, child) => {
      (id, team_id) = (@child_id(family, team, child), @games[team].team_id)
      listed = own_household(@families[family]).children
      was = listed.first_where(it => it.id == id)?.details else panic("listed")
      others = was.team_ids.filter(it => it != team_id)
      team_ids = if was.team_ids.has(team_id) { others } else { others + [team_id] }
      change = Edit.of(was, children.Details { ..was, team_ids })
      _ = @families[family].parent.send(Server.children.change(id, change))
    }
    :set_drivers(family, drivers) =>
      _ = @families[family].parent.send(changing_household(@families[family], drivers: drivers))
    :mark(family, team, child, plan) => {
      (game, id) = (@games[team], @child_id(family, team, child))
      driver = model.games[team].parts[family].places[child].driver
      @send(
        family,
        if plan is some(chosen) {
          marking(game, id, chosen, asked_about: driver.map(it => @families[it].id))
        } else {
          clearing(game, id)
        },
      )
    }
    :set_day(family, after_saturday, drivers) => set_day(
      @families[family],
      model.occasion.date(5 + after_saturday),
      drivers.map(it => rows.DriverCount(it)),
    )
    :go_away(family, after_saturday) =>
      go_away(@families[family], model.occasion.date(5 + after_saturday))
    :switch_ground(team) => {
      was = copy @games[team].details
      place: rows.Place = if was.place == "Hilversum" { "Bussum" } else { "Hilversum" }
      @games[team] = @club.change(@games[team], matches.Details { ..was, place })
    }
    :move(team, slot, travel) => {
      moved = matches.Details {
        ..details(model.occasion, slot, travel),
        place: @games[team].details.place,
      }

      @games[team] = @club.change(@games[team], moved)
    }
    :switch_match(team) => @games[team] = @club.set_canceled(@games[team], model.games[team].is_on)
  }
}

fn Real.send(self, family: Int, call: ExportCall<()>) { @families[family].parent.send(call) }

fn Real.own_car(self, family: Int, team: Int) -> OwnCar? {
  shown = week_of(@families[family], "{@games[team].details.date}").matches
  shown.first_where(it => it.fixture.id == @games[team].id)?.own_car
}

fn SeenClash.new(shown: WeekClash) -> SeenClash {
  teams = shown.trips.map(trip => trip.fixture.team_name).sorted()
  SeenClash {
    from: shown.from,
    until: shown.until,
    needed: shown.needed,
    available: shown.available,
    teams,
  }
}

fn SeenMatch.new(shown: WeekMatch) -> SeenMatch {
  SeenMatch {
    team: shown.fixture.team_name,
    players: shown.players.map(it => (it.name, it.ride?.family)),
    plans: shown.players.map(it => it.plan),
    needs_driver: shown.needs_driver,
    open_cars: shown.open_cars.map(it => (it.family, it.seats_left)),
    own_car: shown.own_car.map(it => (Int(it.offer.seats), Int(it.riders.size))),
    is_own_car_at_risk: shown.own_car?.is_at_risk == true,
    rides_at_risk: shown.players
      .filter_map(it => it.ride)
      .filter(it => it.is_at_risk)
      .map(it => it.family),
    requests: shown.requests.map(it => (it.family, it.seats)),
    has_asked: shown.has_asked,
  }
}

fn Real.check(self, family: Int, model: Model) {
  for week in 0..(if model.occasion is :turn_of_week { 2 } else { 1 }) {
    shown = week_of(@families[family], model.occasion.date(7 * week))
    expect shown.clashes.map(it => SeenClash(it)) == model.clashes(family, week)
    expect shown.clashes_next_week == model.clashes(family, week + 1).size
    expect shown.matches.map(it => SeenMatch(it)).sorted_by(it => it.team[..])
      == model.matches(family, week)
  }

  news = told(@families[family])
  losses = news.filter(text => text.contains("no longer") or text.starts_with("Your request"))
  expect beginnings(losses) == model.losses(family)
  of_cars = news.filter(text => text.contains("has offered") or text.contains("where to meet"))
  expect beginnings(of_cars) == model.car_notices(family)

  expect news.count(text => text.contains("a seat in your car")) == model.seat_notices(family).size
  for (rider, team, seats) in model.seat_notices(family) {
    expect news.any(
      text => text.starts_with("The {rider} ")
        and text.contains(team)
        and text.ends_with("The {rider} family now has {seats} in your car.")
    )
  }
}

fn beginnings(news: [Text]) -> List<Text> {
  news.map(text => Text(text.cut_text(" against").0)).sorted()
}

// These let a short run reach the interesting cases.
const opening: List<Step> = [
  :offer(0, 0, 0), :offer(1, 1, 1), :offer(2, 2, 0), :ask(0, 1), :ask(2, 0), :take_seat(0, 1, 0, 1),
  :offer(1, 2, 1), :offer(2, 1, 0), :change_meeting_place(1, 1),
]

fn play_weekend(occasion: Occasion, steps: [Step]) {
  play(() => {
    var model = Model(occasion)
    var real = Real(model)
    for step in opening + steps {
      before = copy model
      if model.apply(step) {
        real.apply(step, before)
      } else {
        expect real.apply(step, before) fails e and e.kind is :invalid | :not_found | :forbidden
      }

      for family in 0..3 { real.check(family, model) }
    }
  })
}

test "whatever is done, each family's clashes and seats agree with the model" (steps: Steps) {
  set_time_limit(5m)
  play_weekend(:ordinary, steps)
}

test "they agree after a coach has overbooked two offers" (steps: Steps) {
  set_time_limit(5m)
  overbooking: List<Step> = [:move(2, 2, 0), :offer(1, 2, 1), :move(2, 1, 1)]
  play_weekend(:ordinary, overbooking + steps)
}

test "they agree when a driver asks for a seat, and their former passenger offers one" {
  play_weekend(:ordinary, [:withdraw(1, 1), :ask(1, 1), :offer(0, 1, 0)])
}

test "they agree when a former passenger and their driver have both offered, and one withdraws" {
  first = Three(each(0, 1))
  play_weekend(:ordinary, [
    :withdraw(0, 0),
    :give_back(0, 1, 0, 1),
    :offer(0, 1, 0),
    :withdraw(first, 1),
    :withdraw(1 - first, 1),
  ])
}

// These leave trips across midnight, plans, and days that differ from the next.
const busy_night: List<Step> = [
  :move(0, 0, 2), :move(1, 1, 3), :move(2, 1, 2), :set_day(2, 0, 1), :set_day(2, 1, 2),
  :set_day(1, 1, 2), :set_day(0, 2, 0), :mark(2, 0, 0, :own_way), :mark(2, 0, 1, :not_playing),
  :mark(0, 1, 0, :own_way),
]

test "they agree in a night with plans and set days" (steps: Steps) {
  set_time_limit(5m)
  play_weekend(each(:turn_of_week, :clocks_forward, :clocks_back), busy_night + steps)
}

test "they agree when a family is away on a day of that night, with its offers and without" {
  set_time_limit(5m)
  (family, after_saturday) = (Three(each(0..3)), Three(each(0..3)))
  withdrawals: List<Step> = [:withdraw(family, 0), :withdraw(family, 1), :withdraw(family, 2)]
  away_then: List<Step> = [:go_away(family, after_saturday)]
  steps = busy_night + away_then + withdrawals + away_then
  play_weekend(each(:turn_of_week, :clocks_forward, :clocks_back), steps)
}

test "they agree at the turn of a week" (steps: Steps) {
  set_time_limit(5m)
  play_weekend(:turn_of_week, steps)
}

test "they agree in the night that the clocks go forward" (steps: Steps) {
  set_time_limit(5m)
  play_weekend(:clocks_forward, steps)
}

test "they agree in the night that the clocks go back" (steps: Steps) {
  set_time_limit(5m)
  play_weekend(:clocks_back, steps)
}
