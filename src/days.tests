import calls { ExportCall }
import tasks
import test_tabs { css }
import server/scenarios
import ./club { away, refusal, saturday, sunday, wait_until }
import ./families {
  Family, changing_household, feed_values, is_unwarned, link_for, offering, seats_open_to, set_day,
  set_for, setting_day, shortages_of, week_of,
}
import ./main { play }
import ./households
import ./match_day { MatchDay, laren_title }

with scenarios

test "a clash goes by that day's drivers, which stay when the usual number changes" {
  play(() => {
    jansen = MatchDay().jansen
    expect shortages_of(jansen) == ["Sat 10:30 to Sat 11:45 needs 2 has 1"]
    set_day(jansen, saturday, 2)
    expect shortages_of(jansen) == []
    set_day(jansen, saturday, 0)
    expect shortages_of(jansen) == ["Sat 09:30 to Sat 12:30 needs 2 has 0"]
    _ = jansen.parent.send(changing_household(jansen, drivers: 3))
    expect shortages_of(jansen) == ["Sat 09:30 to Sat 12:30 needs 2 has 0"]
    set_day(jansen, saturday, none)
    expect shortages_of(jansen) == [] and set_for(jansen, saturday) is none
  })
}

test "a day can be set from today to a year ahead, by the Dutch calendar" {
  play(() => {
    family = Family("Jansen")
    refused = "You can only set the drivers for a day from today to a year ahead."
    drivers: DriverCount? = each(some(9), none)
    for (date, reason) in [
      ("2027-02-28", refused),
      ("2027-03-01", ""),
      ("2028-03-01", ""),
      ("2028-03-02", refused),
    ] {
      expect refusal(family.parent, setting_day(family, date, drivers)) == reason
    }

    wait_until("2027-03-02", "00:00")
    expect refusal(family.parent, setting_day(family, "2027-03-01", drivers)) == refused
    expect refusal(family.parent, setting_day(family, "2028-03-02", drivers)) == ""
  })
}

test "ten drivers are refused" {
  play(() => {
    family = Family("Jansen")
    for (drivers, status) in [(10, 400), (-1, 400), (9, 200)] {
      edited = `{"was": {}, "now": {"drivers": N}}`.replace("N", "{drivers}")
      body = "\{\"date\": \"{saturday}\", \"details\": {edited}}"
      expect family.parent.post("/_calls/days/change", body).status() == status
    }

    expect set_for(family, saturday) == 9
  })
}

test "a parent can't undo the other's number without having seen it" {
  play(() => {
    family = Family("Jansen")
    from_earlier_page = setting_day(family, saturday, 2)
    set_day(family, saturday, 0)
    expect family.parent.send(from_earlier_page) fails e and e.code == "changed_elsewhere"
    expect set_for(family, saturday) == 0
  })
}

// The trips are from 22:00 to 00:15 and from 22:15 to 00:20.
fn late_night() -> MatchDay {
  day = MatchDay()
  laren = day.club.change(day.laren, away("Laren", saturday, "22:30-23:45"))
  gooi = day.club.change(day.gooi, away("Gooi", saturday, "22:45-23:50"))
  MatchDay { ..day, laren, gooi }
}

test "a shortage over midnight is one clash, with the numbers of its worst moment" {
  play(() => {
    jansen = late_night().jansen
    set_day(jansen, sunday, 0)
    expect shortages_of(jansen) == ["Sat 22:15 to Sun 00:20 needs 2 has 0"]
    set_day(jansen, sunday, 2)
    expect shortages_of(jansen) == ["Sat 22:15 to Sun 00:00 needs 2 has 1"]
    set_day(jansen, saturday, 2)
    set_day(jansen, sunday, 1)
    expect shortages_of(jansen) == ["Sun 00:00 to Sun 00:15 needs 2 has 1"]
  })
}

test "of two moments that miss as many drivers, a clash gives the earlier" {
  play(() => {
    day = late_night()
    _ = day.club.change(day.laren, away("Laren", saturday, "22:30-23:30"))
    set_day(day.jansen, sunday, 0)
    expect shortages_of(day.jansen) == ["Sat 22:15 to Sun 00:20 needs 2 has 1"]
  })
}

test "next week's count of clashes and the calendar link go by that day's drivers" {
  play(() => {
    day = MatchDay()
    _ = day.club.post(day.club.boys, away("SCHC", "2027-03-13", "10:00-11:00"))
    set_day(day.jansen, saturday, 2)
    set_day(day.jansen, "2027-03-13", 0)
    expect week_of(day.jansen).clashes_next_week == 1
    expect feed_values(link_for(day.jansen), "SUMMARY") == [
      "Eva: MO12-1 against Laren",
      "Daan: JO10-2 against Gooi",
      "Short of a driver! Daan: JO10-2 against SCHC",
    ]
  })
}

// One of the store's invariants would refuse this, if it left the day behind.
test "a household that has set a day can be deleted" {
  play(() => {
    family = Family("Jansen")
    set_day(family, saturday, 0)
    expect refusal(family.parent, Server.households.delete()) == ""
  })
}

// ## With an offer

const laren_needs_it = "That leaves too few drivers for {laren_title}. Withdraw your offer first."

test "a day keeps the driver that an offer needs, whatever the usual number is" with test_tabs {
  play(() => {
    day = MatchDay()
    bakker = day.bakker
    expect refusal(bakker.parent, setting_day(bakker, saturday, 0)) == laren_needs_it
    expect set_for(bakker, saturday) is none
    set_day(bakker, sunday, 0)
    set_day(bakker, saturday, 1)
    _ = bakker.parent.send(changing_household(bakker, drivers: 0))
    expect is_unwarned(bakker) and is_unwarned(day.vries) and seats_open_to(day.jansen) == [2]

    wait_until(saturday, "11:14")
    expect refusal(bakker.parent, setting_day(bakker, saturday, none)) == laren_needs_it
    wait_until(saturday, "11:15")
    expect refusal(bakker.parent, setting_day(bakker, saturday, none)) == ""
  })
}

test "a trip needs a driver on each day that it's on, and not on one that it only touches" {
  play(() => {
    day = late_night()
    bakker = day.bakker
    expect refusal(bakker.parent, setting_day(bakker, sunday, 0)) == laren_needs_it
    earlier = day.club.change(day.laren, away("Laren", saturday, "22:30-23:30"))
    expect refusal(bakker.parent, setting_day(bakker, sunday, 0)) == ""

    _ = day.club.change(earlier, away("Laren", saturday, each("00:29-01:30", "00:00-23:59")))
    expect refusal(bakker.parent, setting_day(bakker, "2027-03-05", 0)) == laren_needs_it
  })
}

test "an offer that's moved into a day with no driver is overbooked until it has one"
    with test_tabs {
  play(() => {
    day = MatchDay()
    bakker = day.bakker
    set_day(bakker, sunday, 0)
    _ = day.club.change(day.laren, away("Laren", saturday, "22:30-23:45"))
    expect not is_unwarned(bakker) and not is_unwarned(day.vries)
    expect seats_open_to(day.jansen) == []

    // Meanwhile its other day can't be given fewer drivers either, but any other can.
    set_day(bakker, saturday, 2)
    expect refusal(bakker.parent, setting_day(bakker, saturday, 1)) == laren_needs_it
    set_day(bakker, "2027-03-05", 0)

    set_day(bakker, sunday, none)
    expect is_unwarned(bakker) and is_unwarned(day.vries) and seats_open_to(day.jansen) == [2]
  })
}

test "an offer that's overbooked on a set day stops the usual number from being lowered" {
  play(() => {
    day = MatchDay()
    set_day(day.bakker, saturday, 1)
    set_day(day.bakker, sunday, 0)
    _ = day.club.change(day.laren, away("Laren", saturday, "22:30-23:45"))
    expect refusal(day.bakker.parent, changing_household(day.bakker, drivers: 0)) == laren_needs_it
  })
}

test "seats can be offered exactly if each day of the trip has a driver" {
  play(() => {
    day = late_night()
    jansen = day.jansen
    _ = jansen.parent.send(changing_household(jansen, drivers: 0))
    expect refusal(jansen.parent, offering(day.gooi, 2)) == "Your household has no drivers."
    set_day(jansen, saturday, 1)
    expect not week_of(jansen).matches[1].may_offer
    expect refusal(jansen.parent, offering(day.gooi, 2))
      == "Your household has no drivers on Sunday 7 March."
    set_day(jansen, sunday, 1)
    expect week_of(jansen).matches[1].may_offer
    expect refusal(jansen.parent, offering(day.gooi, 2)) == ""
  })
}

test "when a day's driver is both promised and dropped at once, only one of those works" {
  play(() => {
    day = MatchDay()
    jansen = day.jansen
    sent = [
      jansen.parent.new_call(offering(day.gooi, 2)),
      jansen.parent.new_call(setting_day(jansen, saturday, 0)),
    ]
    simulate(only: [], () => {
      statuses = tasks.map_index(2, i => sent[i].send().status())
      expect statuses.sorted() == [200, 400]
      expect (set_for(jansen, saturday) is none) == (statuses[0] == 200)
    })
  })
}

// ## Through the page

test "a parent sets a day from their week, and puts it back to usual" with test_tabs {
  play(() => {
    tab = MatchDay().jansen.parent.open_tab("/")
    tab.click("1 driver on Saturday 6 March")
    tab.type("Drivers", "0")
    tab.click("Save")
    expect tab.texts(css(".clash h2")) == ["Saturday 6 March, 09:30–12:30"]
    expect tab.is_visible("You need 2 drivers and have 0.")
    expect tab.texts(css(".verdict > *")) == ["1 clash", "2 matches", "1 driver usually"]
    expect tab.texts(css(".day > header > *"))
      == ["Saturday 6 March", "0 drivers on this day", "We're away"]

    tab.click("0 drivers on Saturday 6 March")
    tab.type("Drivers", "As usual (1)")
    tab.click("Save")
    expect tab.is_visible("You need 2 drivers and have 1.") and tab.count(css(".set")) == 0
    expect tab.texts(css(".day > header > *")) == ["Saturday 6 March", "We're away"]
  })
}

test "a week with no match shows a set day, even once that has passed" with test_tabs {
  play(() => {
    tab = Family("Jansen", drivers: 2).parent.open_tab("/")
    tab.click("2 drivers on Tuesday 2 March")
    tab.type("Drivers", "1")
    tab.click("Save")
    wait_until("2027-03-03", "08:00")
    tab.reload()
    expect tab.texts(css(".day > header > *")) == ["Tuesday 2 March", "1 driver on this day"]
    expect tab.texts(css(".drivers"))[..3] == ["2 drivers", "1 driver", "2 drivers"]
    expect tab.is_disabled("1 driver on Tuesday 2 March")
    expect not tab.is_disabled("2 drivers on Wednesday 3 March")
  })
}

test "the dialog says which match needs the driver" with test_tabs {
  play(() => {
    tab = MatchDay().bakker.parent.open_tab("/")
    tab.click("1 driver on Saturday 6 March")
    tab.type("Drivers", "0")
    tab.click("Save")
    expect tab.is_visible(laren_needs_it)
  })
}
