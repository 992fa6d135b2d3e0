// Like the tests of secrets in access.tests, these play a scene twice and compare what outsiders
// are sent. Here each of them sends every call about rides with many sets of arguments.
import calls { Edit, Seen }
import server/scenarios { Reply, TestClient, anonymous }
import server/two_worlds
import ../share/plan { Plan }
import ./absences
import ./account
import ./club { away, saturday }
import ./days
import ./families {
  Family, being_away, clearing, link_for, marking, offering, set_day, set_private_details,
  setting_day, taking, week_of, withdrawing,
}
import ./households
import ./main { play }
import ./match_day { MatchDay, meeting_place }
import ./matches { Fixture }
import ./notices
import ./parents
import ./people
import ./requests
import ./rides { Offer }
import ./rows { DriverCount, Name, Phone }
import ./week

with scenarios

// two_worlds would play the whole scene again for each write that it makes up, which is too slow
// for scenes this long. access.tests has it do that.
const writes = """
  absences/declare account/rename account/change_password children/add children/change children/remove
  days/change feed/start feed/stop households/start households/change households/delete matches/post
  matches/change matches/set_canceled matches/delete notices/dismiss parents/invite
  parents/withdraw_invitation parents/accept parents/remove people/let_in people/invite people/withdraw
  people/set_role people/set_disabled plans/make plans/clear requests/ask requests/stop_asking
  rides/offer rides/change_offer rides/withdraw rides/take_seat rides/give_back teams/add
  teams/change teams/remove
  """

fn compare_worlds(scene: concurrent fn(edit two_worlds.Worlds)) {
  routes = writes.words().list().map(name => "POST /_calls/{name}")
  two_worlds.run(play, scene, except: routes.map(route => route[..]))
}

test "no call about rides gives away a member's email address" {
  set_time_limit(5m)
  compare_worlds(worlds => {
    day = MatchDay.with_empty_car()
    (admin, outsiders) = (day.club.admin, [day.bakker.parent, anonymous()])
    _ = worlds.secretly_either(
      owner: admin,
      outsiders: outsiders,
      () => admin.post_call(Server.people.invite("Ann", "ann@example.com", :member)),
      () => admin.post_call(Server.people.invite("Ann", "amy@example.com", :member)),
    )
    for outsider in outsiders {
      pry(day, outsider, [day.jansen, day.bakker], [day.eva, day.daan])
    }
  })
}

test "a family's secrets are kept from an earlier driver, fellow passengers and staff" {
  set_time_limit(5m)
  compare_worlds(worlds => {
    day = MatchDay.with_empty_car(seats: 3)
    (jansen, visser) = (day.jansen.parent, Family("Visser"))
    child_id = visser.add_child("Tess", [day.club.girls, day.club.boys])

    // The Vissers have driven Eva before, and anyone may have been sent the Bakkers' calendar.
    visser.parent.send(offering(day.laren, 1))
    jansen.send(taking(day.laren, visser, day.eva))
    visser.parent.send(withdrawing(day.laren, [day.eva]))
    visser.parent.send(taking(day.laren, day.bakker, child_id))
    visser.parent.send(Server.requests.ask(Seen.of(day.gooi)))
    calendar = link_for(day.bakker)

    outsiders = [visser.parent, day.club.admin, anonymous()]
    _ = worlds.secretly_either(
      owner: jansen,
      outsiders: outsiders,
      () => set_private_details(day.jansen, day.eva, "Evie", "06 6666", drivers: 1),
      () => set_private_details(day.jansen, day.eva, "Eefje", "06 4444", drivers: 1),
    )

    // Each of these writes something that others read, and might copy a secret into it.
    jansen.send(Server.requests.ask(Seen.of(day.laren)))
    _ = visser.parent.post_call(Server.week.of(none))
    day.seat_eva()
    jansen.send(offering(day.gooi, 1))

    for outsider in outsiders {
      pry(day, outsider, [day.jansen, day.bakker, visser], [day.eva, day.daan, child_id])
    }

    // Whoever took this seat would rightly see the phone number.
    jansen.send(withdrawing(day.gooi))
    visser.parent.send(taking(day.laren, day.bakker, child_id))
    worlds.also_get([calendar])
  })
}

test "families that share rides learn nothing of each other's other children, or drivers" {
  set_time_limit(5m)
  compare_worlds(worlds => {
    (day, visser) = (MatchDay.with_empty_car(seats: 3), Family("Visser"))
    rider = visser.add_child("Tess", [day.club.girls])
    hidden = visser.add_child("Tijn", [day.club.girls, day.club.boys])

    // The Bakkers drive Tijn's sister, and Tijn's own parents drive Daan.
    visser.parent.send(taking(day.laren, day.bakker, rider))
    visser.parent.send(offering(day.gooi, 2))
    day.jansen.parent.send(taking(day.gooi, visser, day.daan))

    outsiders = [day.bakker.parent, day.jansen.parent]
    _ = worlds.secretly_either(
      owner: visser.parent,
      outsiders: outsiders,
      () => set_private_details(visser, hidden, "Thijs", "06 5555", drivers: 1),
      () => set_private_details(visser, hidden, "Teun", "06 5555", drivers: 2),
    )

    visser.parent.send(Server.requests.ask(Seen.of(day.laren)))
    for outsider in outsiders {
      _ = outsider.post_call(Server.week.of(none))
      pry(day, outsider, [day.jansen, day.bakker, visser], [day.eva, day.daan, rider, hidden])
    }

    // That has ended both rides, and two_worlds has its reads still to try.
    day.bakker.parent.send(offering(day.laren, 3))
    visser.parent.send(taking(day.laren, day.bakker, rider))
    day.jansen.parent.send(taking(day.gooi, visser, day.daan))
  })
}

test "nobody else learns which match overbooks an offer, or how many drivers there are" {
  set_time_limit(5m)
  compare_worlds(worlds => {
    day = MatchDay(gooi_hours: "13:00-14:00")
    (club, bakker) = (day.club, day.bakker)
    _ = bakker.add_child("Tijn", [club.boys])
    tess = bakker.add_child("Tess", [club.juniors])
    schc = club.post(club.juniors, away("SCHC", saturday, "16:00-17:00"))
    for game in [day.gooi, schc] {
      bakker.parent.send(offering(game, 2))
      _ = club.change(game, away(game.details.opponent, saturday, "11:00-12:00"))
    }

    // Laren stays overbooked, by Gooi alone or by both of the others.
    _ = worlds.secretly_either(
      owner: bakker.parent,
      outsiders: [day.vries.parent],
      () => bakker.parent.post_call(withdrawing(schc)),
      () => set_private_details(bakker, tess, "Tess", "06 2222", drivers: 2),
    )

    sister = day.vries.add_child("Fien", [club.girls])
    expect day.vries.parent.post_call(taking(day.laren, bakker, sister)).contains("unable to drive")
    _ = day.vries.parent.post_call(Server.week.of(none))
  })
}

test "nobody else learns which plan a child has, or a day's drivers" {
  set_time_limit(5m)
  compare_worlds(worlds => {
    day = MatchDay.with_empty_car()
    day.seat_eva()
    (calendar, outsiders) = (link_for(day.bakker), [day.bakker.parent, day.club.admin])
    _ = worlds.secretly_either(
      owner: day.jansen.parent,
      outsiders: outsiders,
      () => make_private_plans(day, :not_playing, 0),
      () => make_private_plans(day, :own_way, 2),
    )

    // This ends one of the plans, and not the other.
    laren = day.club.change(day.laren, matches.Details { ..day.laren.details, place: "Hilversum" })
    for outsider in outsiders {
      _ = outsider.post_call(Server.week.of(none))
      pry(MatchDay { ..day, laren }, outsider, [day.jansen, day.bakker], [day.eva, day.daan])
    }

    worlds.also_get([calendar])
  })
}

fn make_private_plans(day: MatchDay, chosen: Plan, drivers: DriverCount) -> Reply {
  day.jansen.parent.send(marking(day.laren, day.eva, chosen, asked_about: day.bakker.id))
  day.jansen.parent.post_call(setting_day(day.jansen, saturday, drivers))
}

test "nobody else can tell being away from a child who makes their own way" {
  set_time_limit(5m)
  compare_worlds(worlds => {
    day = MatchDay.with_empty_car()
    day.seat_eva()
    (jansen, calendar) = (day.jansen.parent, link_for(day.bakker))
    outsiders = [day.bakker.parent, day.club.coach, day.club.admin]
    _ = worlds.secretly_either(
      owner: jansen,
      outsiders: outsiders,
      () => jansen.post_call(being_away(day.jansen)),
      () => jansen.post_call(marking(day.laren, day.eva, :own_way, asked_about: day.bakker.id)),
    )

    for outsider in outsiders {
      _ = outsider.post_call(Server.week.of(none))
      _ = outsider.post_call(Server.notices.mine())
      pry(day, outsider, [day.jansen, day.bakker], [day.eva, day.daan])
    }

    worlds.also_get([calendar])
  })
}

test "a teammate's week is the same after a family makes a plan and sets a day" {
  play(() => {
    day = MatchDay()
    before = week_of(day.bakker)
    day.jansen.parent.send(marking(day.gooi, day.daan, :own_way))
    day.jansen.parent.send(marking(day.laren, day.eva, :not_playing))
    set_day(day.jansen, saturday, 0)
    expect week_of(day.bakker) == before
  })
}

// A call that works is undone by a later one, so that each refusal gets its turn.
fn pry(day: MatchDay, caller: TestClient, families: [Family], child_ids: [Text]) {
  out_of_date = Fixture { ..day.laren, details: away("Laren", saturday, "08:00-09:00") }
  for game in [day.laren, day.gooi, out_of_date] {
    try_offers(caller, game, child_ids)
    for driver in families {
      for child_id in child_ids {
        _ = caller.post_call(taking(game, driver, child_id))
        _ = caller.post_call(Server.rides.give_back(game.id, driver.id, child_id))
      }
    }

    try_offers(caller, game, child_ids)
    for child_id in child_ids {
      _ = caller.post_call(marking(game, child_id, :own_way))
      _ = caller.post_call(clearing(game, child_id))
    }
  }

  for drivers in [none, some(DriverCount(0)), some(2)] {
    was = days.Details { drivers }
    _ = caller.post_call(Server.days.change(day.laren.details.date, Edit.of(was, was)))
  }

  // The list isn't the caller's, so they aren't away, and the scene keeps its rides.
  _ = caller.post_call(Server.absences.preview(day.laren.details.date))
  absent = absences.Absence { child_id: day.eva, name: "Eva", fixture: day.laren, seat: none }
  _ = caller.post_call(Server.absences.declare(day.laren.details.date, Seen.of([absent].list())))

  own = caller.send(Server.households.mine()) catch _ { none }
  details = own?.details else households.Details { name: "None" }
  _ = caller.post_call(Server.households.change(Edit.of(details, details)))
  _ = caller.post_call(Server.account.rename(Edit.of<rows.UserName>(details.name, details.name)))
  for family in families {
    _ = caller.post_call(Server.parents.remove(family.parent_id))
  }

  // Staff could really cancel the match, and so end the rides that the scene is about.
  (game, is_staff) = (day.laren, caller.send(Server.account.is_staff()) catch _ { false })
  _ = caller.post_call(Server.matches.post(day.club.girls, game.details))
  _ = caller.post_call(Server.matches.change(game.id, Edit.of(game.details, game.details)))
  _ = caller.post_call(Server.matches.set_canceled(Seen.of(game), not is_staff))
  _ = caller.post_call(Server.matches.set_canceled(Seen.of(out_of_date), true))
}

fn try_offers(caller: TestClient, game: Fixture, child_ids: [Text]) {
  _ = caller.post_call(Server.requests.ask(Seen.of(game)))
  _ = caller.post_call(Server.requests.stop_asking(game.id))
  for seats in [2, 8] { _ = caller.post_call(offering(game, seats)) }
  for was in [Offer {}, Offer { seats: 3, note: meeting_place }] {
    _ = caller.post_call(Server.rides.change_offer(game.id, Edit.of(was, Offer { seats: 1 })))
  }

  for riders in child_ids.map(id => [id].list()) + [List<Text>()] {
    _ = caller.post_call(withdrawing(game, riders))
  }
}
