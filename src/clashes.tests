const midnight = Moment.epoch()

// Times are in minutes after midnight, and `rides` says which of the children have one.
fn outing(
  starts: Int,
  ends: Int,
  travel: rows.TravelMinutes = 0,
  rides: [Bool] = [false],
) -> Outing {
  game = Match {
    team_id: "",
    opponent: "Laren",
    side: :away,
    place: "Laren",
    starts: midnight + 1m * starts,
    ends: midnight + 1m * ends,
    travel_minutes: travel,
    note: "",
  }

  players = rides.map(has_ride => Player { child_id: "", has_ride, plan: none })
  Outing { match_id: "", game, players, offers_seats: false }
}

fn minutes(at: Moment) -> Int { (at - midnight).ms() / 60_000 }

fn found(outings: [Outing], drivers: DriverCount) -> List<(Int, Int, Int)> {
  find(outings, _ => drivers)
    .map(clash => (minutes(clash.from), minutes(clash.until), clash.needed))
}

test "travel makes a clash of matches that don't overlap" {
  expect found([outing(600, 660), outing(700, 760)], 1) == []
  expect found([outing(700, 760, travel: 30), outing(600, 660, travel: 20)], 1) == [(670, 680, 2)]
}

test "a driver who gets home can leave again that minute" {
  expect found([outing(600, 660, travel: 20), outing(700, 760, travel: 20)], 1) == []
  expect found([outing(600, 660, travel: 21), outing(700, 760, travel: 20)], 1) == [(680, 681, 2)]
}

test "two drivers manage three trips, unless all three are at once" {
  expect found([outing(600, 900), outing(600, 700), outing(750, 850)], 2) == []
  expect found([outing(600, 900), outing(600, 700), outing(690, 850)], 2) == [(690, 700, 3)]
}

test "a clash lasts for as long as drivers are short, and gives the most that it needs" {
  chain = [outing(600, 700), outing(650, 800), outing(700, 850), outing(720, 730)]
  expect found(chain, 1) == [(650, 800, 3)]
}

test "a match is one trip, until every child has a ride" {
  other = outing(600, 700)
  expect found([outing(600, 700, rides: [false, false])], 1) == []
  expect found([other, outing(600, 700, rides: [true, false])], 1) == [(600, 700, 2)]
  expect found([other, outing(600, 700, rides: [true, true])], 1) == []
}

test "a canceled match is no trip, and one that others count on always is" {
  var canceled = outing(600, 700), promised = outing(800, 900, rides: [])
  canceled.game.is_canceled = true
  promised.offers_seats = true
  expect found([canceled, promised], 0) == [(800, 900, 1)]
  expect found([], 0) == []
}

type Small = Int where 0 <= it <= 12
type Few = Int where 0 <= it <= 3
data Drawn { starts: Small, length: Small, travel: Few, rides: (Bool, Bool) }

test "clashes agree with counting minute by minute" (drawn: List<Drawn>, drivers: Few) {
  outings = drawn.map(it => outing(it.starts, it.starts + it.length + 1, it.travel, [
    it.rides.0,
    it.rides.1,
  ]))
  is_out = drawn.map(
    it => List.filled_by(
      40,
      i => it.rides != (true, true)
        and it.starts - it.travel <= i - 5 <= it.starts + it.length + it.travel,
    )
  )
  for clash in find(outings, _ => drivers) {
    (from, until) = (minutes(clash.from) + 5, minutes(clash.until) + 5)
    expect clash.needed
      == List.filled_by(until - from, i => is_out.count(out => out[from + i])).max()
    for n, it in outings {
      expect it.is_part_of(clash) == is_out[n][from..until].has(true)
    }
  }

  for i in 0..40 {
    is_shown = found(outings, drivers).any(((from, until, _)) => from <= i - 5 < until)
    expect is_shown == (is_out.count(out => out[i]) > drivers)
  }
}
