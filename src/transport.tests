import test_tabs { css }
import server/scenarios { becomes_true, wait }
import ./club { away, saturday, sunday, wait_until }
import ./families { Family, changing_household, offering, taking, week_of }
import ./main { play }
import ./match_day { MatchDay }

with scenarios

const take_for_eva = "Take a seat for Eva with the Bakker family"

test "only cars to the same match are suggested, and only while they have room" {
  play(() => {
    day = MatchDay.with_empty_car()
    ((full, _), (rider, rider_child), (visser, _)) =
      (day.teammate("Vol"), day.teammate("Rijder"), day.teammate("Visser"))
    full.parent.send(offering(day.laren, 1))
    rider.parent.send(taking(day.laren, full, rider_child))

    // One car goes to the same team's next match, and one to another team's at the same time and
    // place.
    visser.parent.send(
      offering(day.club.post(day.club.girls, away("SCHC", sunday, "10:00-11:15")), 3)
    )
    _ = visser.add_child("Tess", [day.club.juniors])
    visser.parent.send(offering(day.club.post(day.club.juniors, day.laren.details), 4))

    suggested = week_of(day.jansen).matches
      .map(game => game.open_cars.map(it => "{it.family} {it.seats_left}").join(", "))
    expect suggested == ["Bakker 1", "", "Visser 3"]
    expect week_of(day.bakker).matches[0].open_cars.is_empty()
    expect week_of(rider).matches[0].open_cars.is_empty()
  })
}

test "a parent takes the seat beside a clash, and both families see who to call" with test_tabs {
  play(() => {
    day = MatchDay.with_empty_car(seats: 2)
    (tab, driver) = (day.jansen.parent.open_tab("/"), day.bakker.parent.open_tab("/"))
    expect tab.texts(css(".clash .transport p"))
      == ["The Bakker family has 2 seats", "From the clubhouse", "No teammate has a seat open yet."]
    expect not tab.screen().contains("06 2222") and not tab.screen().contains("Lot")

    tab.click(take_for_eva)
    expect tab.is_visible("No clashes") and tab.is_visible("Eva rides with the Bakker family")
    expect tab.attribute("06 2222", "href") == "tel:062222"
    expect tab.count(css(".needs-no-driver.lane-1")) == 1
      and not tab.is_visible("Offer seats to Laren")
    expect becomes_true(5s, () => driver.is_visible("Eva (Jansen) 06 3333"))
    expect driver.is_visible("You drive, with 1 of 2 seats taken")

    tab.click("Give back Eva's seat")
    tab.click("Give it back")
    expect tab.is_visible("1 clash") and not tab.screen().contains("06 2222")
    expect becomes_true(5s, () => not driver.screen().contains("06 3333"))
  })
}

test "a ride in the past doesn't show either family the other's new number" with test_tabs {
  play(() => {
    day = MatchDay.with_empty_car()
    day.seat_eva()
    wait_until("2027-03-21", "10:00")
    _ = day.jansen.parent.send(changing_household(day.jansen, phone: "06 8888"))
    _ = day.bakker.parent.send(changing_household(day.bakker, phone: "06 9999"))

    tab = day.jansen.parent.open_tab("/?day={saturday}")
    expect tab.is_visible("Eva rides with the Bakker family")
    expect not tab.screen().contains("06 9999")
    driver = day.bakker.parent.open_tab("/?day={saturday}")
    expect driver.texts(css(".own-car p"))
      == ["You drive, with 1 of 1 seat taken", "From the clubhouse", "A child (Jansen)"]
  })
}

test "families that share a ride can reach each other until its match has been over for 12 hours" {
  play(() => {
    day = MatchDay.with_empty_car()
    day.seat_eva()
    for (time, driver_phone, rider) in [
      ("11:15", "06 2222", "Eva 06 3333"),
      ("23:14", "06 2222", "Eva 06 3333"),
      ("23:15", "", "A child "),
    ] {
      wait_until(saturday, time)
      expect week_of(day.jansen).matches[0].players[0].ride?.phone == driver_phone
      riders = week_of(day.bakker).matches[0].own_car?.riders else []
      expect riders.map(it => "{it.name} {it.phone}") == [rider]
    }
  })
}

test "a number that's written as +31 (0)6 is dialed without the 0" with test_tabs {
  play(() => {
    day = MatchDay.with_empty_car()
    _ = day.bakker.parent.send(changing_household(day.bakker, phone: "+31 (0)6 1234 5678"))
    day.seat_eva()
    expect day.jansen.parent.open_tab("/").attribute("+31 (0)6 1234 5678", "href")
      == "tel:+31612345678"
  })
}

test "of two parents who both see the last seat, the slower is told that it's gone" with test_tabs {
  play(() => {
    day = MatchDay.with_empty_car()
    (slow, quick) = (day.jansen.parent.open_tab("/"), day.teammate("Visser").0.parent.open_tab("/"))
    slow.set_network(:late_request(2s))
    slow.click(take_for_eva)
    quick.click("Take a seat for Little Visser with the Bakker family")
    expect quick.is_visible("Little Visser rides with the Bakker family")
    expect becomes_true(5s, () => slow.is_visible("Someone has just taken the last seat."))
    wait(5s)
    expect slow.is_visible("1 clash") and not slow.is_visible(take_for_eva)
  })
}

test "a seat is taken once, with no error, whatever the network does" with test_tabs {
  play(() => {
    day = MatchDay.with_empty_car(seats: 2)
    tab = day.jansen.parent.open_tab("/")
    tab.set_network(each(:lost_request(1), :lost_reply(1), :repeat(5s)))
    tab.click(take_for_eva)
    wait(45s)
    expect tab.is_visible("Eva rides with the Bakker family")
      and not tab.screen().contains("already has")
    expect week_of(day.bakker).matches[0].own_car?.riders.size == 1
  })
}

test "a parent offers seats, changes the offer and withdraws it" with test_tabs {
  play(() => {
    day = MatchDay.with_empty_car()
    (visser, _) = day.teammate("Visser")
    tab = visser.parent.open_tab("/")
    tab.click("Offer seats to Laren")
    expect tab.is_visible("Saturday 6 March, leaving at 09:30")
    tab.type("Spare seats", "9")
    tab.click("Save offer")
    expect tab.is_visible("Offer from 1 to 8 seats.")
    tab.type("Spare seats", "1")
    tab.click("Save offer")
    expect tab.is_visible("You drive, with 0 of 1 seat taken")
    expect tab.is_visible("To take one, withdraw your own offer.")
      and tab.count(css(".open-car button")) == 0

    day.jansen.parent.send(taking(day.laren, visser, day.eva))
    wait(2s)
    tab.click("Change your offer to Laren")
    tab.type("Spare seats", "3")
    tab.click("Save offer")
    expect tab.is_visible("You drive, with 1 of 3 seats taken")
    tab.click("Withdraw your offer to Laren")
    expect tab.is_visible("That leaves Eva without a ride.")
    (late, child_id) = day.teammate("Laat")
    late.parent.send(taking(day.laren, visser, child_id))
    wait(2s)
    tab.click("Withdraw it")
    expect tab.screen().contains("Your passengers have changed.")
    tab.click("Withdraw your offer to Laren")
    expect tab.is_visible("That leaves Eva and Little Laat without a ride.")
    tab.click("Withdraw it")
    expect tab.is_visible("Offer seats to Laren")
  })
}

test "once it's time to leave, a clash still shows but no seats do" with test_tabs {
  play(() => {
    day = MatchDay.with_empty_car()
    wait(24h * 5 - 30m)
    tab = day.jansen.parent.open_tab("/")
    expect tab.is_visible("1 clash") and tab.count(css(".open-car")) == 0
    expect not tab.is_visible("Offer seats to Laren") and tab.is_visible("Offer seats to Gooi")
  })
}

test "twins in a family with no driver each need their own seat" with test_tabs {
  play(() => {
    (day, family) = (MatchDay.with_empty_car(seats: 3), Family("Loper", drivers: 0))
    for name in ["Pim", "Pam"] { _ = family.add_child(name, [day.club.girls]) }
    tab = family.parent.open_tab("/")
    expect tab.is_visible("You need 1 driver and have 0.")
      and not tab.is_visible("Offer seats to Laren")

    tab.click("Take a seat for Pam with the Bakker family")
    expect tab.texts(css(".clash .tile b"))
      == ["Pam rides with the Bakker family", "The Bakker family has 2 seats"]
    wait(1s)
    tab.click("Take a seat for Pim with the Bakker family")
    expect tab.is_visible("No clashes") and tab.count(css(".open-car")) == 0
  })
}
