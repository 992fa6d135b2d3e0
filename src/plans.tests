import calls { Edit, ExportCall }
import tasks
import test_tabs { BrowserTab, css }
import server/scenarios { becomes_true, wait }
import ./children
import ./club { away, on, refusal, saturday, sunday, wait_until }
import ./families {
  Family, changing_household, clashes_in, clearing, marking, offering, partner_of, plans_of,
  seats_open_to, taking, told, week_of, withdrawing,
}
import ./main { play }
import ./match_day { MatchDay, laren_title }
import ./matches { Details }
import ./notices
import ./households

with scenarios

// The seats that each of their teammates asks for.
fn seats_asked_of(family: Family) -> List<Int> {
  week_of(family).matches.flat_map(game => game.requests.map(it => it.seats))
}

const clash: List<Text> = ["10:30–11:45 Laren Gooi"]

test "either plan ends a clash until it's cleared, and the week keeps the match" {
  play(() => {
    day = MatchDay()
    expect clashes_in(week_of(day.jansen)) == clash and plans_of(day.jansen) == []
    for (chosen, shown) in [(Plan.own_way, "Daan: Own way"), (:not_playing, "Daan: Not playing")] {
      day.jansen.parent.send(marking(day.gooi, day.daan, chosen))
      expect clashes_in(week_of(day.jansen)) == [] and week_of(day.jansen).matches.size == 2
      expect plans_of(day.jansen) == [shown]
    }

    day.jansen.parent.send(clearing(day.gooi, day.daan))
    expect clashes_in(week_of(day.jansen)) == clash and plans_of(day.jansen) == []
  })
}

test "a plan can be made and cleared until the match is over" {
  play(() => {
    day = MatchDay()
    wait_until(saturday, "11:59")
    expect refusal(day.jansen.parent, clearing(day.gooi, day.daan)) == ""
    expect refusal(day.jansen.parent, marking(day.gooi, day.daan, :own_way)) == ""
    wait_until(saturday, "12:00")
    for call in [marking(day.gooi, day.daan, :not_playing), clearing(day.gooi, day.daan)] {
      expect refusal(day.jansen.parent, call) == "That match is over."
    }

    expect plans_of(day.jansen) == ["Daan: Own way"]
  })
}

test "a plan is refused for a match that has changed, is canceled or is another team's" {
  play(() => {
    day = MatchDay()
    day.jansen.parent.send(marking(day.gooi, day.daan, :own_way))
    _ = day.club.change(day.gooi, away("Gooi", saturday, "11:30-12:30"))
    canceled = day.club.set_canceled(day.laren, true)
    other_team = day.club.post(day.club.juniors, away("SCHC", saturday, "15:00-16:00"))
    for (game, child_id, reason) in [
      (day.gooi, day.daan, "The coach has just changed this match. Have a look, and try again."),
      (canceled, day.eva, "That match has been canceled."),
      (other_team, day.daan, "Daan doesn't play in that team."),
    ] {
      expect refusal(day.jansen.parent, marking(game, child_id, :not_playing)) == reason
      expect refusal(day.jansen.parent, clearing(game, child_id)) == reason
    }

    expect plans_of(day.jansen) == ["Daan: Own way"]
  })
}

test "only a child's parents make or clear their plan" {
  play(() => {
    day = MatchDay()
    for (outsider, reason) in [
      (day.bakker.parent, "That child isn't in your household."),
      (day.club.coach, "Set up your household first."),
      (day.club.admin, "Set up your household first."),
    ] {
      expect refusal(outsider, marking(day.gooi, day.daan, :own_way)) == reason
      expect refusal(outsider, clearing(day.gooi, day.daan)) == reason
    }
  })
}

test "a request leaves out children with a plan, and doesn't come back once it has ended" {
  play(() => {
    day = MatchDay()
    (jansen, fleur) = (day.jansen.parent, day.jansen.add_child("Fleur", [day.club.girls]))
    jansen.send(Server.requests.ask(Seen.of(day.laren)))
    expect seats_asked_of(day.bakker) == [2]
    jansen.send(marking(day.laren, day.eva, :not_playing))
    expect seats_asked_of(day.bakker) == [1] and clashes_in(week_of(day.jansen)) == clash

    jansen.send(marking(day.laren, fleur, :own_way))
    expect seats_asked_of(day.bakker) == [] and clashes_in(week_of(day.jansen)) == []
    expect seats_open_to(day.jansen) == []
    expect refusal(jansen, Server.requests.ask(Seen.of(day.laren)))
      == "None of your children needs a seat to that match."

    for child_id in [day.eva, fleur] { jansen.send(clearing(day.laren, child_id)) }
    expect clashes_in(week_of(day.jansen)) == clash and seats_open_to(day.jansen) == [2]
    expect seats_asked_of(day.bakker) == [] and not week_of(day.jansen).matches[0].has_asked
  })
}

test "a plan gives back the child's seat for good, and the driver isn't told why" {
  play(() => {
    day = MatchDay()
    expect refusal(day.vries.parent, marking(day.laren, day.noor, :not_playing))
      == "Noor has just been given a seat. Have a look, and try again."
    day.vries.parent.send(marking(day.laren, day.noor, :not_playing, asked_about: day.bakker.id))
    expect told(day.bakker) == [
      "The Vries family has given back a seat in your car to {laren_title}. The Vries family now has no seats in your car.",
    ]
    expect seats_open_to(day.jansen) == [3]
    expect refusal(day.vries.parent, taking(day.laren, day.bakker, day.noor))
      == "Noor is marked “Not playing”. Clear that plan first."

    day.vries.parent.send(clearing(day.laren, day.noor))
    expect seats_open_to(day.vries) == [3] and week_of(day.vries).matches[0].needs_driver
  })
}

test "a match with an offer is still a trip when the driver's own child isn't playing" {
  play(() => {
    day = MatchDay()
    day.bakker.parent.send(marking(day.laren, day.lot, :not_playing))
    expect seats_open_to(day.jansen) == [2] and week_of(day.bakker).matches[0].needs_driver
    _ = day.bakker.add_child("Tijn", [day.club.boys])
    expect clashes_in(week_of(day.bakker)) == clash
  })
}

test "when one parent takes a seat just as the other makes a plan, the child has one of those" {
  play(() => {
    day = MatchDay()
    partner = partner_of(day.jansen)
    asked_about = each(none, some(day.bakker.id))
    sent = [
      day.jansen.parent.new_call(taking(day.laren, day.bakker, day.eva)),
      partner.new_call(marking(day.laren, day.eva, :own_way, asked_about: asked_about)),
    ]
    simulate(only: [], () => {
      statuses = tasks.map_index(2, i => sent[i].send().status())
      eva = copy week_of(day.jansen).matches[0].players[0]
      expect (eva.plan is none) != (eva.ride is none)
      expect (eva.plan is not none) == (statuses[1] == 200)
      expect if asked_about is not none {
        statuses[1] == 200
      } else {
        statuses.sorted() == [200, 400]
      }
    })
  })
}

// ## When a plan ends

fn notices_of_plans(family: Family) -> List<Text> {
  told(family).filter(text => text.contains("marked"))
}

test "a new place ends Own way, another day ends either plan, and the household is told" {
  play(() => {
    day = MatchDay()
    club = day.club
    day.bakker.parent.send(withdrawing(day.laren, [day.noor]))
    day.vries.parent.send(marking(day.laren, day.noor, :own_way))
    day.jansen.parent.send(marking(day.laren, day.eva, :not_playing))

    var game = club.change(day.laren, away("Laren", saturday, "09:00-10:15"))
    game =
      club.change(game, Details { ..game.details, travel_minutes: 40, side: :home, note: "Hi" })
    game = club.set_canceled(club.set_canceled(game, true), false)
    expect plans_of(day.vries) == ["Noor: Own way"] and plans_of(day.jansen) == ["Eva: Not playing"]
    expect notices_of_plans(day.vries) == []

    game = club.change(game, Details { ..game.details, place: "Hilversum" })
    expect plans_of(day.vries) == [] and plans_of(day.jansen) == ["Eva: Not playing"]
    expect notices_of_plans(day.jansen) == []
    expect notices_of_plans(day.vries) == [
      "Noor is no longer marked “Own way” for {laren_title}, because the match has a new place.",
    ]
    expect told(day.vries)
      .has("Noor no longer has a ride to {laren_title}, because the offer was withdrawn.")

    game = club.change(game, Details { ..game.details, date: on("2027-03-13") })
    expect plans_of(day.jansen, "2027-03-13") == []
    expect notices_of_plans(day.jansen) == [
      "Eva is no longer marked “Not playing” for {laren_title}, because the match was moved to another day.",
    ]

    day.jansen.parent.send(marking(game, day.eva, :not_playing))
    expect notices_of_plans(day.jansen) == [] and notices_of_plans(day.vries).size == 1
  })
}

test "sisters each get a notice of their plan, which can be dismissed or goes with the child" {
  play(() => {
    day = MatchDay()
    (jansen, fleur) = (day.jansen.parent, day.jansen.add_child("Fleur", [day.club.girls]))
    for child_id in [day.eva, fleur] { jansen.send(marking(day.laren, child_id, :own_way)) }
    jansen.send(marking(day.gooi, day.daan, :own_way))
    _ = day.club.change(day.laren, away("Laren", sunday, "10:00-11:15"))
    expect plans_of(day.jansen) == ["Daan: Own way"] and notices_of_plans(day.jansen).size == 2

    jansen.send(Server.children.remove(fleur))
    listed = jansen.send(Server.notices.mine()).filter(it => it.text.contains("marked"))
    expect listed.size == 1 and listed[0].text.starts_with("Eva is no longer marked “Own way”")
    jansen.send(Server.notices.dismiss(Seen.of(listed[0])))
    expect notices_of_plans(day.jansen) == []
  })
}

test "a plan ends with no notice when the child leaves that team, and others stay" {
  play(() => {
    day = MatchDay()
    (girls, boys) = (day.club.girls, day.club.boys)
    sam = day.jansen.add_child("Sam", [girls, boys])
    day.jansen.parent.send(marking(day.laren, sam, :own_way))
    day.jansen.parent.send(marking(day.gooi, sam, :not_playing))

    in_both = children.Details { name: "Sam", team_ids: [girls, boys] }
    in_one = children.Details { name: "Sam", team_ids: [boys] }
    for change in [Edit.of(in_both, in_one), Edit.of(in_one, in_both)] {
      _ = day.jansen.parent.send(Server.children.change(sam, change))
    }

    expect plans_of(day.jansen) == ["Sam: Not playing"] and told(day.jansen) == []
  })
}

// One of the store's invariants would refuse each of these, if it left the plan behind.
test "a plan goes with its child, its match or its household, and with no notice" {
  play(() => {
    day = MatchDay()
    day.jansen.parent.send(marking(day.gooi, day.daan, :own_way))
    match each(0..3) {
      0 => day.jansen.parent.send(Server.children.remove(day.daan))
      1 => day.club.coach.send(Server.matches.delete(day.club.set_canceled(day.gooi, true).id))
      else => day.jansen.parent.send(Server.households.delete())
    }

    expect notices_of_plans(day.jansen) == []
  })
}

// ## Through the page

test "a parent makes, switches and clears a plan from their week" with test_tabs {
  play(() => {
    tab = MatchDay().jansen.parent.open_tab("/")
    for label in ["Own way", "Not playing"] {
      tab.click("Plan for Daan against Gooi")
      tab.click(label)
      expect tab.texts(css(".plan b")) == ["Daan: {label}"] and tab.is_visible("No clashes")
      expect tab.texts(css(".day h3")) == ["MO12-1 against Laren", "JO10-2 against Gooi"]
      expect tab.has_text(css(".legend"), "Dashed needs none of your drivers.")
      expect not tab.is_visible("Ask for a seat to Gooi")
    }

    tab.click("Clear Daan's plan against Gooi")
    expect tab.count(css(".plan")) == 0 and tab.is_visible("1 clash")
  })
}

test "the row of days and the timeline strike out just who isn't playing, and a match that's skipped"
    with test_tabs {
  play(() => {
    day = MatchDay()
    (jansen, fleur) = (day.jansen.parent, day.jansen.add_child("Fleur", [day.club.girls]))
    jansen.send(marking(day.gooi, day.daan, :own_way))
    tab = jansen.open_tab("/")
    expect tab.count(css("s, .skipped")) == 0 and not tab.has_text(css(".legend"), "struck out")

    jansen.send(marking(day.laren, day.eva, :not_playing))
    tab.reload()
    expect tab.texts(css(".week-strip .badge")) == ["10:00 Fleur Eva not playing", "11:00 Daan"]
    expect tab.texts(css(".names s")) == ["Eva"] and tab.count(css(".skipped")) == 0
    expect tab.texts(css(".names span")) == ["Fleur", "Daan"]
    expect tab.has_text(css(".legend"), "A child who's struck out isn't playing.")
    expect tab.texts(css(".lane-3")) == ["Laren"]  // That's Fleur's color.

    jansen.send(marking(day.laren, fleur, :not_playing))
    tab.reload()
    expect tab.texts(css(".skipped")) == ["10:00 Eva and Fleur not playing", "Laren"]

    // A family that drives others still goes.
    jansen.send(offering(day.laren, 2))
    tab.reload()
    expect tab.texts(css("s")) == ["Eva and Fleur", "Eva and Fleur"]
    expect tab.count(css(".skipped")) == 0
  })
}

test "the page says that a plan gives back a seat, before it does" with test_tabs {
  play(() => {
    day = MatchDay()
    _ = day.vries.add_child("Fien", [day.club.girls])
    tab = day.vries.parent.open_tab("/")
    for (answer, seats) in [("Keep it", 2), ("Give it back", 3)] {
      tab.click("Plan for Noor against Laren")
      tab.click("Not playing")
      expect tab.is_visible(
        "That gives back Noor's seat with the Bakker family. Another family may take it."
      )
      tab.click(answer)
      expect seats_open_to(day.jansen) == [seats]
    }

    expect tab.texts(css(".plan b")) == ["Noor: Not playing"] and tab.count(css(".ride")) == 0
    expect tab.texts(css(".open-car button")) == ["Take for Fien"]
  })
}

// A Vries parent has chosen "Own way" for Noor, and hasn't yet answered about the Bakkers' seat.
fn asked_about_seat(day: MatchDay) -> BrowserTab {
  tab = day.vries.parent.open_tab("/")
  tab.click("Plan for Noor against Laren")
  tab.click("Own way")
  expect tab.is_visible(
    "That gives back Noor's seat with the Bakker family. Another family may take it."
  )
  tab
}

test "a plan is refused if the child is now in another car than the one that was asked about"
    with test_tabs {
  play(() => {
    day = MatchDay()
    partner = partner_of(day.vries)
    (driver_name, is_offline) = each(("Jansen", false), ("Jansen", true), ("Bakker", false))
    _ = day.jansen.parent.send(changing_household(day.jansen, name: driver_name))
    day.jansen.parent.send(offering(day.laren, 1))

    tab = asked_about_seat(day)
    if is_offline { tab.set_network(:offline) }
    day.bakker.parent.send(withdrawing(day.laren, [day.noor]))
    partner.send(taking(day.laren, day.jansen, day.noor))
    wait(2s)
    heard = told(day.jansen)
    tab.click("Give it back")
    tab.set_network(:ok)
    expect becomes_true(
      20s,
      () => tab.is_visible("Noor has just been given another seat. Have a look, and try again."),
    )
    noor = copy week_of(day.vries).matches[0].players[0]
    expect noor.ride?.driver_id == day.jansen.id and noor.plan is none and told(day.jansen) == heard
  })
}

test "a plan is accepted if the seat that was asked about has gone, and there's no other"
    with test_tabs {
  play(() => {
    day = MatchDay()

    // With a brother at Gooi, the lost ride moves her match up the page, into a clash.
    if each(false, true) { _ = day.vries.add_child("Sem", [day.club.boys]) }
    tab = asked_about_seat(day)
    day.bakker.parent.send(withdrawing(day.laren, [day.noor]))
    wait(2s)
    tab.click("Give it back")
    expect plans_of(day.vries) == ["Noor: Own way"]
  })
}

test "a seat that's taken from an earlier page is refused" with test_tabs {
  play(() => {
    day = MatchDay()
    tab = day.jansen.parent.open_tab("/")
    tab.set_network(:late_request(2s))
    tab.click("Take a seat for Eva with the Bakker family")
    day.jansen.parent.send(marking(day.laren, day.eva, :own_way))
    expect becomes_true(5s, () => tab.is_visible("Eva is marked “Own way”. Clear that plan first."))
  })
}

test "a plan shows, but can't be changed, once its match is canceled or over" with test_tabs {
  play(() => {
    day = MatchDay()
    day.jansen.parent.send(marking(day.gooi, day.daan, :own_way))
    if each(true, false) {
      _ = day.club.set_canceled(day.gooi, true)
    } else {
      wait_until(saturday, "12:00")
    }

    tab = day.jansen.parent.open_tab("/")
    expect tab.texts(css(".plan")) == ["Daan: Own way"]
    expect not tab.is_visible("Plan for Daan against Gooi")
  })
}
