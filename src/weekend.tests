// Three families and a coach do things in any order. After each step, every family's week is
// compared with a plain model, which knows nothing of the server's code.
import calls { Edit, ExportCall, Seen }
import server/scenarios
import ./children
import ./club { Club, Family, away, saturday }
import ./main { play }
import ./matches { Fixture }
import ./rides { offering, taking }
import ./week { Week, week_of }

type Three = Int where 0 <= it <= 2
type Two = Int where 0 <= it <= 1

// Each team has one match. Each family starts with one child in each team.
type Step =
  | offer(family: Three, team: Three, extra_seats: Two)
  | withdraw(family: Three, team: Three)
  | take_seat(family: Three, team: Three, driver: Three)
  | give_back(family: Three, team: Three, driver: Three)
  | switch_team(family: Three, team: Three)  // The child leaves their team, or joins it again.
  | move(team: Three, hours_later: Three, quarters_of_travel: Three)
  | switch_match(team: Three)  // The match is canceled, or put back on.

type Steps = List<Step> where it.size <= 40

// What one family does about one team's match. `seats` is 0 if it offers none.
data Plan { plays: Bool = true, seats: Int = 0, driver: Int? = none }

// Times are in quarters of an hour since midnight.
data Slot { starts: Int, travel: Int = 0, is_on: Bool = true }

data Model { plans: List<List<Plan>>, slots: List<Slot> }

const drivers: [Int; 3] = [1, 1, 2]

fn Model.seats_left(self, team: Int, driver: Int) -> Int {
  @plans[team][driver].seats - @plans[team].count(plan => plan.driver == driver)
}

fn Model.end_offer(edit self, team: Int, driver: Int) {
  @plans[team][driver].seats = 0
  for edit plan in @plans[team] {
    if plan.driver == driver { plan.driver = none }
  }
}

// Returns whether the step should be accepted.
fn Model.apply(edit self, step: Step) -> Bool {
  match step {
    :offer(family, team, extra_seats) => {
      if not @slots[team].is_on or @plans[team][family] != (Plan {}) { return false }
      @plans[team][family].seats = 1 + extra_seats
    }
    :withdraw(family, team) => {
      if @plans[team][family].seats == 0 { return false }
      @end_offer(team, family)
    }
    :take_seat(family, team, driver) => {
      if @plans[team][family] != (Plan {}) or @seats_left(team, driver) == 0 { return false }
      @plans[team][family].driver = driver
    }
    :give_back(family, team, driver) => {
      if @plans[team][family].driver != driver { return false }
      @plans[team][family].driver = none
    }
    :switch_team(family, team) => {
      @plans[team][family].plays = not @plans[team][family].plays
      @plans[team][family].driver = none
    }
    :move(team, hours_later, travel) => {
      if not @slots[team].is_on { return false }
      @slots[team] = Slot { starts: 40 + 4 * hours_later, travel }
    }
    :switch_match(team) => {
      @slots[team].is_on = not @slots[team].is_on
      for driver in 0..3 { @end_offer(team, driver) }
    }
  }

  true
}

fn Model.is_short(self, family: Int, quarter: Int) -> Bool {
  trips = [0, 1, 2].count(team => {
    (plan, slot) = (@plans[team][family], @slots[team])
    drives = plan.seats > 0 or (plan.plays and plan.driver is none)
    slot.is_on and drives and slot.starts - slot.travel <= quarter < slot.starts + 4 + slot.travel
  })

  trips > drivers[family]
}

// ## The real club

data Real { club: Club, families: List<Family>, child_ids: List<List<Text>>, games: List<Fixture> }

fn Real.new() -> Real {
  club = Club()
  teams = [club.girls, club.boys, club.juniors]
  families = List.filled_by(3, i => Family("F{i}", drivers: drivers[i]))
  child_ids = teams.map(team_id => families.map(family => family.add_child("Child", [team_id])))
  games =
    teams.map(team_id => club.post(team_id, away("Laren", saturday, "10:00-11:00", travel: 0)))
  Real { club, families, child_ids, games }
}

// Fails if the server refuses. `model` is as it was before the step.
fn Real.apply(edit self, step: Step, model: Model) {
  match step {
    :offer(family, team, extra_seats) => @send(family, offering(@games[team], 1 + extra_seats))
    :withdraw(family, team) => {
      shown = week_of(@families[family]).matches.first_where(it => it.fixture.id == @games[team].id)
      riders = (shown?.own_car?.riders else []).map(rider => rider.child_id)
      @send(family, Server.rides.withdraw(@games[team].id, Seen.of(riders)))
    }
    :take_seat(family, team, driver) =>
      @send(family, taking(@games[team], @families[driver], @child_ids[team][family]))
    :give_back(family, team, driver) => @send(
      family,
      Server.rides.give_back(@games[team].id, @families[driver].id, @child_ids[team][family]),
    )
    :switch_team(family, team) => {
      inside = children.Details { name: "Child", team_ids: [@games[team].team_id] }
      outside = children.Details { name: "Child" }
      change = if model.plans[team][family].plays {
        Edit.of(inside, outside)
      } else {
        Edit.of(outside, inside)
      }

      _ = @families[family].parent.send(Server.children.change(@child_ids[team][family], change))
    }
    :move(team, later, travel) => {
      details = away("Laren", saturday, "{10 + later}:00-{11 + later}:00", travel: 15 * travel)
      @games[team] = @club.change(@games[team], details)
    }
    :switch_match(team) => @games[team] = @club.set_canceled(@games[team], model.slots[team].is_on)
  }
}

fn Real.send(self, family: Int, call: ExportCall<()>) { @families[family].parent.send(call) }

fn Real.check_week(self, family: Int, model: Model) {
  shown = week_of(@families[family])
  for quarter in 36..56 {
    expect is_in_clash(shown, quarter) == model.is_short(family, quarter)
  }

  for team, plans in model.plans {
    game = shown.matches.first_where(it => it.fixture.id == @games[team].id)
    plan = plans[family]
    expect (game is not none) == (plan.plays or plan.seats > 0)

    could_ride = [0, 1, 2].filter(
      it => it != family and plan.plays and plan.driver is none and model.seats_left(team, it) > 0
    )
    suggested = (game?.open_cars else []).map(open => "{open.family} {open.seats_left}")
    expect suggested == could_ride.map(it => "F{it} {model.seats_left(team, it)}")
  }
}

fn is_in_clash(shown: Week, quarter: Int) -> Bool {
  at = quarter * 900_000
  shown.clashes.any(
    it => it.from.time.ms_since_midnight() <= at < it.until.time.ms_since_midnight()
  )
}

test "whatever is done, each family's clashes and seats agree with the model" (steps: Steps)
    with scenarios {
  set_time_limit(5m)
  play(() => {
    var real = Real()
    var model = Model {
      plans: List.filled(3, List.filled(3, Plan {})),
      slots: List.filled(3, Slot { starts: 40 }),
    }

    // Some offers to begin with let a short run reach the interesting cases.
    opening: List<Step> = [:offer(0, 0, 0), :offer(1, 1, 1), :offer(2, 2, 0), :take_seat(0, 1, 1)]
    for step in opening + steps {
      before = copy model
      if model.apply(step) {
        real.apply(step, before)
      } else {
        expect real.apply(step, before) fails e and e.kind is :invalid | :not_found | :forbidden
      }

      for family in 0..3 { real.check_week(family, model) }
    }
  })
}
