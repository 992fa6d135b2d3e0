import calls { Edit, ExportCall, Seen }
import tasks
import test_tabs { css }
import server/scenarios { becomes_true }
import ./car { SeatCount }
import ./club { away, refusal, saturday, wait_until }
import ./families {
  Family, changing_household, is_unwarned, offering, own_household, taking, told, warnings_for,
  week_of, withdrawing,
}
import ./main { play }
import ./match_day { MatchDay, gooi_title, laren_title, meeting_place }
import ./matches { Fixture }
import ./rides { Offer }

with scenarios

// The Bakkers also have Tijn in JO10-2, so they can offer seats to both matches.
fn with_tijn(gooi_hours: Str) -> MatchDay {
  day = MatchDay(gooi_hours: gooi_hours)
  _ = day.bakker.add_child("Tijn", [day.club.boys])
  day
}

fn setting_seats(day: MatchDay, seats: SeatCount) -> ExportCall<Offer> {
  was = Offer { seats: 3, note: meeting_place }
  Server.rides.change_offer(day.laren.id, Edit.of(was, Offer { ..was, seats }))
}

// Each is written as "Laren 2", with the seats that it has left.
fn suggested_to(family: Family) -> List<Text> {
  week_of(family).matches
    .flat_map(game => game.open_cars.map(it => "{game.fixture.details.opponent} {it.seats_left}"))
}

test "an offer whose trip overlaps another's takes a second driver" {
  play(() => {
    day = with_tijn("12:14-13:15")
    expect refusal(day.bakker.parent, offering(day.gooi, 2))
      == "You don't have enough drivers, since you've also offered seats to {laren_title}."
    _ = day.bakker.parent.send(changing_household(day.bakker, drivers: 2))
    expect refusal(day.bakker.parent, offering(day.gooi, 2)) == ""
  })
}

test "one driver can offer seats on two trips that only touch" {
  play(() => {
    day = with_tijn(each("12:15-13:15", "08:00-09:00"))
    expect refusal(day.bakker.parent, offering(day.gooi, 2)) == ""
  })
}

test "a clash with a match that has no offer leaves an offer as it is" {
  play(() => {
    day = with_tijn("11:00-12:00")
    expect week_of(day.bakker).clashes.size == 1 and suggested_to(day.jansen) == ["Laren 2"]
  })
}

test "a household keeps the driver that it has promised until the match is over" {
  play(() => {
    day = with_tijn("11:00-12:00")
    refused = "That leaves too few drivers for {laren_title}. Withdraw your offer first."
    expect refusal(day.bakker.parent, changing_household(day.bakker, drivers: 0)) == refused
    expect own_household(day.bakker).details.drivers == 1
      and suggested_to(day.jansen) == ["Laren 2"]
    wait_until(saturday, "11:14")
    expect refusal(day.bakker.parent, changing_household(day.bakker, drivers: 0)) == refused
    wait_until(saturday, "11:15")
    expect refusal(day.bakker.parent, changing_household(day.bakker, drivers: 0)) == ""
  })
}

// Laren's trip is from 09:30 to 11:45. Gooi's overlaps its start, and Hurley's its end.
test "only trips that share a moment compete, and a refusal names just those" {
  play(() => {
    day = with_tijn("08:30-09:30")
    (club, driver) = (day.club, day.bakker.parent)
    _ = day.bakker.add_child("Tess", [club.juniors])
    _ = driver.send(changing_household(day.bakker, drivers: 2))
    driver.send(offering(day.gooi, 1))
    driver.send(offering(club.post(club.boys, away("Hurley", saturday, "12:00-13:00")), 1))
    expect refusal(driver, setting_seats(day, 4)) == ""

    long = club.post(club.juniors, away("SCHC", saturday, "10:15-11:30"))
    at_hurley = "JO10-2 against Hurley on Saturday 6 March"
    expect refusal(driver, offering(long, 1))
      .ends_with("to {gooi_title}, {laren_title} and {at_hurley}.")

    // Gooi's trip now ends as Laren's begins, so there are drivers enough while it lasts.
    _ = club.change(day.gooi, away("Gooi", saturday, "08:00-09:00"))
    longer = club.change(long, away("SCHC", saturday, "08:00-11:30"))
    expect refusal(driver, offering(longer, 1)).ends_with("to {laren_title} and {at_hurley}.")
  })
}

test "a driver is still needed on the way home from a match that's over" {
  play(() => {
    day = with_tijn("12:14-13:15")
    wait_until(saturday, "11:15")
    expect refusal(day.bakker.parent, offering(day.gooi, 2)).contains(laren_title)
    _ = day.bakker.parent.send(changing_household(day.bakker, drivers: 2))
    day.bakker.parent.send(offering(day.gooi, 2))
    expect refusal(day.bakker.parent, changing_household(day.bakker, drivers: 1))
      == "That leaves too few drivers for {gooi_title}. Withdraw your offer first."
  })
}

test "when a second driver is both promised and dropped at once, only one of those works" {
  play(() => {
    day = with_tijn("11:00-12:00")
    driver = day.bakker.parent
    _ = driver.send(changing_household(day.bakker, drivers: 2))
    sent = [
      driver.new_call(offering(day.gooi, 2)),
      driver.new_call(changing_household(day.bakker, drivers: 1)),
    ]
    simulate(only: [], () => {
      statuses = tasks.map_index(2, i => sent[i].send().status())
      expect statuses.sorted() == [200, 400]
      expect own_household(day.bakker).details.drivers == if statuses[0] == 200 { 2 } else { 1 }
    })
  })
}

test "each form says which match needs the driver" with test_tabs {
  play(() => {
    tab = with_tijn("11:00-12:00").bakker.parent.open_tab("/")
    tab.click("Offer seats to Gooi")
    tab.click("Save offer")
    expect tab.is_visible(
      "You don't have enough drivers, since you've also offered seats to {laren_title}."
    )
    tab.visit("/household")
    tab.type("Drivers", "0")
    tab.click("Save household")
    expect tab.is_visible(
      "That leaves too few drivers for {laren_title}. Withdraw your offer first."
    )
  })
}

// ## When a coach overbooks an offer

// The Bakkers also offer two seats to Gooi, at 13:00. This returns the Smits, whose Sam has one.
fn with_two_offers() -> (MatchDay, Family) {
  (day, smit) = (with_tijn("13:00-14:00"), Family("Smit"))
  day.bakker.parent.send(offering(day.gooi, 2))
  smit.parent.send(taking(day.gooi, day.bakker, smit.add_child("Sam", [day.club.boys])))
  (day, smit)
}

fn overbook(day: MatchDay) -> Fixture {
  day.club.change(day.gooi, away("Gooi", saturday, "11:00-12:00"))
}

test "an overbooked car keeps its passengers, but isn't suggested and gets no more" with test_tabs {
  play(() => {
    (day, smit) = with_two_offers()
    tab = day.jansen.parent.open_tab("/")
    tab.set_network(:late_request(2s))
    tab.click("Take a seat for Eva with the Bakker family")
    _ = overbook(day)
    expect suggested_to(day.jansen) == []
    expect becomes_true(
      5s,
      () => tab.is_visible("That family may be unable to drive, so its seats can't be taken."),
    )
    expect tab.count(css(".ride")) == 0
    for family in [day.vries, smit] {
      game = copy week_of(family).matches[0]
      expect game.players[0].ride?.family == "Bakker" and not game.needs_driver
    }
  })
}

test "an overbooked household can't add seats or drop a driver, but can make other changes" {
  play(() => {
    (day, _) = with_two_offers()
    _ = overbook(day)
    driver = day.bakker.parent
    expect refusal(driver, setting_seats(day, 4)).contains(gooi_title)
    expect refusal(driver, changing_household(day.bakker, drivers: 0))
      .contains("{laren_title} and {gooi_title}")
    expect refusal(driver, setting_seats(day, 2)) == ""
    expect refusal(driver, changing_household(day.bakker, phone: "06 9999")) == ""
  })
}

test "with a second driver, both cars are suggested again" {
  play(() => {
    (day, _) = with_two_offers()
    _ = overbook(day)
    _ = day.bakker.parent.send(changing_household(day.bakker, drivers: 2))
    expect suggested_to(day.jansen) == ["Laren 2", "Gooi 1"]
    expect refusal(day.bakker.parent, changing_household(day.bakker, drivers: 1))
      == "That leaves too few drivers for {laren_title} and {gooi_title}. Withdraw the offers that you can't keep first."
  })
}

test "once one offer is withdrawn, the other is suggested again" {
  play(() => {
    (day, smit) = with_two_offers()
    _ = overbook(day)
    day.bakker.parent.send(withdrawing(day.gooi, [own_household(smit).children[0].id]))
    expect told(smit)
      .has("Sam no longer has a ride to {gooi_title}, because the offer was withdrawn.")
    expect suggested_to(day.jansen) == ["Laren 2"]
  })
}

// ## Warnings

test "the driver and each passenger are warned, and only the driver is told why" with test_tabs {
  play(() => {
    (day, smit) = with_two_offers()
    expect [day.bakker, day.vries, smit].all(family => is_unwarned(family))
    _ = overbook(day)
    for (family, title) in [(day.vries, laren_title), (smit, gooi_title)] {
      warnings = warnings_for(family)
      expect warnings.0 == ["The Bakker family may be unable to drive to {title}. Check with them."]
      expect warnings.1 == ["They may be unable to drive. Check with them."]
    }

    (at_top, beside_rides) = warnings_for(day.bakker)
    expect at_top == [
      "Your offer of seats to {laren_title} is overbooked. Add a driver, or withdraw an offer.",
      "Your offer of seats to {gooi_title} is overbooked. Add a driver, or withdraw an offer.",
    ]
    expect beside_rides == List.filled(2, Text("Overbooked: you have too few drivers for this."))
    expect is_unwarned(day.jansen) and not day.vries.parent.open_tab("/").screen().contains("Gooi")
  })
}

test "the warnings go with a second driver, or with the second offer" with test_tabs {
  play(() => {
    (day, smit) = with_two_offers()
    _ = overbook(day)
    if each(true, false) {
      _ = day.bakker.parent.send(changing_household(day.bakker, drivers: 2))
    } else {
      day.bakker.parent.send(withdrawing(day.gooi, [own_household(smit).children[0].id]))
      expect week_of(day.bakker).clashes.size == 1
    }

    expect [day.bakker, day.vries, smit].all(family => is_unwarned(family))
  })
}

test "a warning stays until its own match is over" with test_tabs {
  play(() => {
    (day, smit) = with_two_offers()
    _ = overbook(day)
    wait_until(saturday, "11:14")
    expect not is_unwarned(day.vries)
    wait_until(saturday, "11:15")
    expect is_unwarned(day.vries) and not is_unwarned(smit) and warnings_for(day.bakker).0.size == 1
    wait_until(saturday, "12:00")
    expect is_unwarned(smit) and is_unwarned(day.bakker)
  })
}

test "sisters in one overbooked car share a warning at the top" with test_tabs {
  play(() => {
    (day, _) = with_two_offers()
    day.vries.parent.send(taking(day.laren, day.bakker, day.vries.add_child("Fien", [
      day.club.girls,
    ])))
    _ = overbook(day)
    (at_top, beside_rides) = warnings_for(day.vries)
    expect at_top.size == 1 and beside_rides.size == 2
  })
}
