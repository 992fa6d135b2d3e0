import calls { Edit, ExportCall }
import tasks
import test_tabs { css }
import server/scenarios { TestClient, becomes_true, kill, start, wait }
import ./children
import ./club { away, on, refusal, saturday, sunday, wait_until }
import ./families {
  Family, being_away, changing_household, clearing, feed_values, go_away, link_for, marking,
  offering, partner_of, plans_of, seats_open_to, set_day, set_for, setting_day, shortages_of,
  taking, told, week_of, withdrawing,
}
import ./households
import ./main { play }
import ./match_day { MatchDay, laren_title, meeting_place }
import ./people { invited }
import ./requests
import ./rides { Offer }

with scenarios

// Each is written as "Eva at Laren", or with a seat as "Noor at Laren with Bakker".
fn listed_for(family: Family, date: Str = saturday) -> List<Text> {
  family.parent.send(Server.absences.preview(on(date))).map(it => {
    car = it.seat.map(seat => " with {seat.family}") else ""
    "{it.name} at {it.fixture.details.opponent}{car}"
  })
}

const both_marked: List<Text> = ["Eva: Not playing", "Daan: Not playing"]
const daan_has_no_driver: List<Text> = ["Sat 10:30 to Sat 12:30 needs 1 has 0"]

const has_changed =
  "That day's children, matches or seats have just changed. Have a look, and try again."

test "being away marks each child and leaves the day no drivers, and can be said again" {
  play(() => {
    jansen = MatchDay().jansen
    expect listed_for(jansen) == ["Eva at Laren", "Daan at Gooi"]
    call = being_away(jansen)
    jansen.parent.send(call)
    week = week_of(jansen)
    expect set_for(jansen, saturday) == 0 and plans_of(jansen) == both_marked
    expect week.clashes == [] and seats_open_to(jansen) == [] and week.drivers == 1
    expect feed_values(link_for(jansen), "SUMMARY")
      == ["Eva (Not playing): MO12-1 against Laren", "Daan (Not playing): JO10-2 against Gooi"]

    jansen.parent.send(call)
    expect week_of(jansen) == week
  })
}

test "being away replaces Own way and ends a request, and leaves the days beside it alone" {
  play(() => {
    day = MatchDay()
    (jansen, club) = (day.jansen, day.club)
    friday = club.post(club.boys, away("SCHC", "2027-03-05", "23:00-23:59"))
    _ = club.post(club.boys, away("Kampong", sunday, "00:00-01:00", travel: 0))
    for game in [friday, day.gooi] { jansen.parent.send(marking(game, day.daan, :own_way)) }
    jansen.parent.send(Server.requests.ask(Seen.of(day.laren)))
    set_day(jansen, "2027-03-05", 2)

    go_away(jansen)
    expect plans_of(jansen) == ["Daan: Own way", "Eva: Not playing", "Daan: Not playing"]
    expect week_of(jansen).days.map(it => it.details.drivers else -1) == [-1, -1, -1, -1, 2, 0, -1]
    expect shortages_of(jansen) == []

    jansen.parent.send(clearing(day.laren, day.eva))
    expect not week_of(jansen).matches.any(game => game.has_asked)
  })
}

test "being away gives back each seat, and the driver isn't told why" {
  play(() => {
    day = MatchDay()
    expect listed_for(day.vries) == ["Noor at Laren with Bakker"]
    if each(false, true) {
      day.vries.parent.send(taking(day.laren, day.bakker, day.vries.add_child("Fien", [
        day.club.girls,
      ])))
    }

    go_away(day.vries)
    expect told(day.bakker) == [
      "The Vries family has given back a seat in your car to {laren_title}. The Vries family now has no seats in your car.",
    ]
    expect seats_open_to(day.jansen) == [3] and told(day.jansen) == []
  })
}

test "a match that's later put back on, posted or moved to that day gets no plan" {
  play(() => {
    day = MatchDay()
    (club, gooi) = (day.club, day.club.set_canceled(day.gooi, true))
    on_sunday = club.post(club.boys, away("SCHC", sunday, "11:00-12:00"))
    expect listed_for(day.jansen) == ["Eva at Laren"]
    go_away(day.jansen)
    _ = match each(0..3) {
      0 => club.set_canceled(gooi, false)
      1 => club.post(club.boys, gooi.details)
      else => club.change(on_sunday, gooi.details)
    }

    expect plans_of(day.jansen) == ["Eva: Not playing"]
    expect shortages_of(day.jansen) == daan_has_no_driver
  })
}

test "confirming is refused once the children, matches or seats have changed" {
  play(() => {
    day = MatchDay()
    (jansen, club, call) = (day.jansen, day.club, being_away(day.jansen))
    match each(0..7) {
      0 => _ = club.change(day.gooi, away("Gooi", saturday, "11:30-12:30"))
      1 => _ = club.post(club.boys, away("SCHC", saturday, "15:00-16:00"))
      2 => partner_of(jansen).send(taking(day.laren, day.bakker, day.eva))
      3 => _ = club.set_canceled(day.gooi, true)
      4 => _ = jansen.add_child("Fleur", [club.girls])
      5 => jansen.parent.send(Server.children.remove(day.daan))
      else => wait_until(saturday, "11:15")
    }

    before = week_of(jansen)
    expect refusal(jansen.parent, call) == has_changed
    expect week_of(jansen) == before and plans_of(jansen) == []
    expect set_for(jansen, saturday) is none
  })
}

test "confirming is refused if a listed seat has gone, or is now in another car" {
  play(() => {
    day = MatchDay()
    call = being_away(day.vries)
    day.vries.parent.send(Server.rides.give_back(day.laren.id, day.bakker.id, day.noor))
    expect refusal(day.vries.parent, call) == has_changed

    namesake = Family.started_by(invited("Bo"), households.Details { name: "Bakker" })
    _ = namesake.add_child("Lot", [day.club.girls])
    namesake.parent.send(offering(day.laren, 1))
    day.vries.parent.send(taking(day.laren, namesake, day.noor))
    expect refusal(day.vries.parent, call) == has_changed
  })
}

test "a new plan, meeting place or number of drivers doesn't stop a parent from confirming" {
  play(() => {
    day = MatchDay()
    day.seat_eva()
    call = being_away(day.jansen)
    day.jansen.parent.send(marking(day.gooi, day.daan, :own_way))
    set_day(day.jansen, saturday, 2)
    new_place =
      Edit.of(Offer { seats: 3, note: meeting_place }, Offer { seats: 3, note: "Station" })
    _ = day.bakker.parent.send(Server.rides.change_offer(day.laren.id, new_place))

    day.jansen.parent.send(call)
    expect set_for(day.jansen, saturday) == 0 and plans_of(day.jansen) == both_marked
  })
}

test "it can be said of each date whose drivers can be set, and skips a match that's over" {
  play(() => {
    jansen = MatchDay().jansen
    for date in ["2027-02-28", "2028-03-02"] {
      expect refusal(jansen.parent, being_away(jansen, date))
        == "You can only set the drivers for a day from today to a year ahead."
    }

    for date in ["2027-03-01", sunday, "2028-03-01"] {
      go_away(jansen, date)
      expect set_for(jansen, date) == 0 and plans_of(jansen) == []
    }

    wait_until(saturday, "11:30")
    go_away(jansen)
    expect plans_of(jansen) == ["Daan: Not playing"]
  })
}

test "each plan and the day can be changed by itself afterwards" {
  play(() => {
    day = MatchDay()
    go_away(day.jansen)
    day.jansen.parent.send(clearing(day.gooi, day.daan))
    expect shortages_of(day.jansen) == daan_has_no_driver
    set_day(day.jansen, saturday, none)
    expect shortages_of(day.jansen) == [] and plans_of(day.jansen) == ["Eva: Not playing"]
  })
}

// ## Whole or not at all

test "an offer that needs that day's driver stops all of it, until it's withdrawn" {
  play(() => {
    day = MatchDay()
    jansen = day.jansen
    day.seat_eva()
    (date, hours) = each((saturday, "15:00-16:00"), (sunday, "00:15-01:15"))
    offered = day.club.post(day.club.boys, away("SCHC", date, hours))
    jansen.parent.send(offering(offered, 2))

    before = (week_of(jansen), week_of(day.bakker), told(day.bakker))
    reason = refusal(jansen.parent, being_away(jansen))
    expect reason.starts_with("That leaves too few drivers for JO10-2 against SCHC on ")
    expect reason.ends_with("Withdraw your offer first.")
    expect (week_of(jansen), week_of(day.bakker), told(day.bakker)) == before

    jansen.parent.send(withdrawing(offered))
    expect refusal(jansen.parent, being_away(jansen)) == ""
  })
}

test "that refusal names no field, as it does when the drivers come from a form" {
  play(() => {
    bakker = MatchDay().bakker
    expect bakker.parent.send(being_away(bakker)) fails e and e.kind is :invalid and e.field is none
    expect bakker.parent.send(setting_day(bakker, saturday, 0)) fails e and e.field == "drivers"
    expect bakker.parent.send(changing_household(bakker, drivers: 0)) fails e
      and e.field == "drivers"
  })
}

test "it can be said again after a coach has moved an offer's trip into that day" {
  play(() => {
    day = MatchDay()
    go_away(day.bakker, sunday)
    _ = day.club.change(day.laren, away("Laren", saturday, "22:30-23:45"))
    expect refusal(day.bakker.parent, being_away(day.bakker, sunday)) == ""
    expect week_of(day.vries).matches[0].players[0].ride?.is_at_risk == true
  })
}

test "a crash or a failing disk leaves all of it or none" {
  play(() => {
    day = MatchDay()
    jansen = day.jansen
    day.seat_eva()
    call = being_away(jansen)
    _ = simulate(() => jansen.parent.post_call(call))
    kill()
    start([])
    if set_for(jansen, saturday) is none {
      expect plans_of(jansen) == [] and week_of(day.bakker).matches[0].own_car?.riders.size == 2
    } else {
      expect plans_of(jansen) == both_marked
      expect week_of(day.bakker).matches[0].own_car?.riders.size == 1
    }
  })
}

test "when one parent takes or offers a seat just as the other says they're away, one is refused" {
  play(() => {
    day = MatchDay()
    jansen = day.jansen
    rival = each(taking(day.laren, day.bakker, day.eva), offering(day.gooi, 2))
    sent = [jansen.parent.new_call(being_away(jansen)), partner_of(jansen).new_call(rival)]
    simulate(only: [], () => {
      worked = tasks.map_index(2, i => sent[i].send().status() == 200)
      expect worked[0] != worked[1] and (set_for(jansen, saturday) == 0) == worked[0]
      expect plans_of(jansen) == if worked[0] { both_marked } else { [] }
    })
  })
}

// ## Through the page

const away_on_saturday = "We're away on Saturday 6 March"
const eva_at_laren = "Eva: MO12-1 against Laren, 10:00–11:15"

const page_saw_change =
  "That wasn't saved, because this has changed since you opened it. Please check it and try again."

test "the page lists the children and matches, and only confirming marks them" with test_tabs {
  play(() => {
    jansen = MatchDay().jansen
    (tab, before) = (jansen.parent.open_tab("/"), week_of(jansen))
    tab.click(away_on_saturday)
    expect tab.texts(css(".away li")) == [eva_at_laren, "Daan: JO10-2 against Gooi, 11:00–12:00"]
    tab.click("Cancel")
    expect tab.count(css(".away")) == 0 and week_of(jansen) == before

    for _ in 0..2 {
      tab.click(away_on_saturday)
      tab.click("Yes, we're away")
      expect tab.count(css(".away")) == 0 and tab.texts(css(".plan b")) == both_marked
      expect tab.is_visible("0 drivers on this day")
      expect tab.texts(css(".verdict > *")) == ["No clashes", "2 matches", "1 driver usually"]
    }
  })
}

test "the page says which seat is given back, before it is" with test_tabs {
  play(() => {
    day = MatchDay()
    tab = day.vries.parent.open_tab("/")
    tab.click(away_on_saturday)
    expect tab.texts(css(".away li p")) == [
      "Noor: MO12-1 against Laren, 10:00–11:15",
      "That gives back Noor's seat with the Bakker family. Another family may take it.",
    ]
    expect seats_open_to(day.jansen) == [2]
    tab.click("Yes, we're away")
    expect seats_open_to(day.jansen) == [3]
  })
}

test "a day with no match has it behind its car, and a past day doesn't have it" with test_tabs {
  play(() => {
    tab = MatchDay().jansen.parent.open_tab("/")
    tab.click("1 driver on Sunday 7 March")
    tab.click("We're away on Sunday 7 March")
    expect tab.is_visible("There's no match to mark.")
    tab.click("Yes, we're away")
    expect tab.is_visible("0 drivers on Sunday 7 March") and tab.count(css(".plan")) == 0

    wait_until(sunday, "00:00")
    tab.reload()
    expect tab.is_visible("We're away on Sunday 7 March") and not tab.is_visible(away_on_saturday)
  })
}

test "a list that changes while it's open is refused, until the parent confirms the new one"
    with test_tabs {
  play(() => {
    day = MatchDay()
    (jansen, club, partner) = (day.jansen, day.club, partner_of(day.jansen))
    tab = jansen.parent.open_tab("/")
    tab.click(away_on_saturday)
    var news = "Daan: JO10-2 against Gooi, 11:30–12:30"
    match each(0..3) {
      0 => _ = club.change(day.gooi, away("Gooi", saturday, "11:30-12:30"))
      1 => {
        _ = club.post(club.boys, away("SCHC", saturday, "15:00-16:00"))
        news = "Daan: JO10-2 against SCHC, 15:00–16:00"
      }
      else => {
        partner.send(taking(day.laren, day.bakker, day.eva))
        news = "That gives back Eva's seat with the Bakker family. Another family may take it."
      }
    }

    wait(each(0s, 5s, 1h))
    tab.click("Yes, we're away")
    expect plans_of(jansen) == [] and set_for(jansen, saturday) is none
    expect becomes_true(5s, () => tab.texts(css(".away li p")).has(news))
    expect tab.has_text(css(".away"), "changed")

    tab.click("Yes, we're away")
    expect plans_of(jansen)[..2] == both_marked and set_for(jansen, saturday) == 0
  })
}

test "a confirmation that arrives after a change is refused, and the new list shows"
    with test_tabs {
  play(() => {
    day = MatchDay()
    tab = day.jansen.parent.open_tab("/")
    tab.click(away_on_saturday)
    tab.set_network(:late_request(2s))
    tab.click("Yes, we're away")
    _ = day.club.set_canceled(day.gooi, true)
    tab.set_network(:ok)
    expect becomes_true(5s, () => tab.is_visible(has_changed))
    expect tab.texts(css(".away li")) == [eva_at_laren] and plans_of(day.jansen) == []
    tab.click("Yes, we're away")
    expect plans_of(day.jansen) == ["Eva: Not playing"]
  })
}

test "a match that ends while the list is open drops out of it" with test_tabs {
  play(() => {
    jansen = MatchDay().jansen
    wait_until(saturday, "11:14")
    tab = jansen.parent.open_tab("/")
    tab.click(away_on_saturday)
    wait(2m)
    tab.click("Yes, we're away")
    expect tab.is_visible(page_saw_change) and not tab.texts(css(".away li")).has(eva_at_laren)
    tab.click("Yes, we're away")
    expect plans_of(jansen) == ["Daan: Not playing"]
  })
}

test "once the day is back to usual, the week still shows who isn't playing" with test_tabs {
  play(() => {
    day = MatchDay()
    go_away(day.jansen)
    tab = day.jansen.parent.open_tab("/")
    tab.click("Clear Daan's plan against Gooi")
    expect tab.texts(css(".clash h2")) == ["Saturday 6 March, 10:30–12:30"]
    expect tab.is_visible("You need 1 driver and have 0.")

    tab.click("0 drivers on Saturday 6 March")
    tab.type("Drivers", "As usual (1)")
    tab.click("Save")
    expect tab.is_visible("No clashes") and tab.texts(css(".plan b")) == ["Eva: Not playing"]
    expect tab.texts(css(".week-strip .badge")) == ["10:00 Eva not playing", "11:00 Daan"]
    expect tab.texts(css(".week-strip s")) == ["Eva"] and tab.texts(css(".names s")) == ["Eva"]
    expect tab.texts(css(".names > *")) == ["Eva", "Daan"]
  })
}

test "there's nothing to confirm until the list has come" with test_tabs {
  play(() => {
    tab = MatchDay().jansen.parent.open_tab("/")
    tab.set_network(:offline)
    tab.click(away_on_saturday)
    expect tab.texts(css(".away button")) == ["Cancel"]
    tab.set_network(:ok)
    expect becomes_true(1m, () => tab.count(css(".away li")) == 2)
    tab.click("Yes, we're away")
    expect tab.texts(css(".plan b")) == both_marked
  })
}

test "the page says which offer has to be withdrawn first" with test_tabs {
  play(() => {
    tab = MatchDay().bakker.parent.open_tab("/")
    tab.click(away_on_saturday)
    tab.click("Yes, we're away")
    expect tab.is_visible(
      "That leaves too few drivers for {laren_title}. Withdraw your offer first."
    )
  })
}
