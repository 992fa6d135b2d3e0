import test_tabs { css }
import server/scenarios { becomes_true, wait }
import ./children
import ./club { Club, away, on, saturday, sunday }
import ./families { Family, clashes_in, week_of }
import ./main { play }
import ./match_day { MatchDay }
import ./matches
import ./people { invited }
import ./rules { sample_state }

with scenarios

fn opponents(games: [WeekMatch]) -> List<Text> { games.map(game => game.fixture.details.opponent) }

// Noor is in MO12-1 and Sem is in JO10-2. They have one driver.
fn two_children(club: Club) -> Family {
  family = Family("Vries", phone: "06 1111")
  _ = family.add_child("Noor", [club.girls])
  _ = family.add_child("Sem", [club.boys])
  family
}

test "a week merges the children's teams from Monday to Sunday, Dutch time" {
  play(() => {
    club = Club()
    family = two_children(club)
    _ = family.add_child("Fien", [club.girls])
    _ = club.post(club.girls, away("Late", "2027-03-14", "23:00-23:45"))
    _ = club.post(club.boys, away("Early", "2027-03-08", "00:00-00:30"))
    _ = club.post(club.boys, away("Before", sunday, "12:00-13:00"))
    _ = club.post(club.boys, away("After", "2027-03-15", "00:00-00:45", travel: 0))
    _ = club.post(club.juniors, away("Others", "2027-03-13", "10:00-11:00"))

    shown = week_of(family, "2027-03-11")
    expect shown.monday == on("2027-03-08") and opponents(shown.matches) == ["Early", "Late"]
    expect shown.matches.map(game => game.players.map(it => it.name).join(" "))
      == ["Sem", "Noor Fien"]

    // The trip to Late runs into the next week, so both weeks show the clash.
    expect clashes_in(shown) == ["00:00–00:15 Late After"]
    expect clashes_in(week_of(family, "2027-03-15")) == ["00:00–00:15 Late After"]
    expect clashes_in(week_of(family)) == [] and week_of(family).clashes_next_week == 1
  })
}

test "a clash that lasts for days is shown whole in each of its weeks" {
  play(() => {
    (club, family) = (Club(), Family("Loper", drivers: 0))
    _ = family.add_child("Pim", [club.girls])
    for day in 3..=9 {
      _ = club.post(club.girls, away("Camp", "2027-03-0{day}", "00:15-23:45"))
    }

    for monday in ["2027-03-01", "2027-03-08"] {
      shown = week_of(family, monday).clashes
      expect shown.map(it => (it.from.date, it.until.date, it.needed, it.trips.size))
        == [(on("2027-03-02"), on("2027-03-10"), 2, 7)]
    }
  })
}

test "a clash comes and goes as a coach changes a match" {
  play(() => {
    club = Club()
    family = two_children(club)
    _ = club.post(club.girls, away("Laren", saturday, "10:00-11:15"))
    var game = club.post(club.boys, away("Kampong", saturday, "12:15-13:15"))
    expect clashes_in(week_of(family)) == []
    game = club.change(game, away("Kampong", saturday, "12:15-13:15", travel: 40))
    expect clashes_in(week_of(family)) == ["11:35–11:45 Laren Kampong"]
    game = club.set_canceled(game, true)
    expect clashes_in(week_of(family)) == [] and week_of(family).matches.size == 2
  })
}

test "travel is real time, even in the night that the clocks go forward" {
  play(() => {
    club = Club()
    family = two_children(club)
    _ = club.post(club.girls, away("Laren", "2027-03-28", "00:30-01:45", travel: 30))
    _ = club.post(club.boys, away("Kampong", "2027-03-28", "03:10-04:00", travel: 0))
    expect clashes_in(week_of(family, "2027-03-28")) == ["03:10–03:15 Laren Kampong"]
  })
}

test "a match can fill the day that the clocks go back, and its longest trip reaches Monday" {
  play(() => {
    club = Club()
    family = two_children(club)
    _ = club.post(club.girls, away("Camp", "2027-10-31", "00:00-23:59", travel: 300))
    _ = club.post(club.boys, away("Kampong", "2027-11-01", "09:00-10:00", travel: 300))
    for day in ["2027-10-25", "2027-11-01"] {
      expect clashes_in(week_of(family, day)) == ["04:00–04:59 Camp Kampong"]
    }
  })
}

test "a new week starts at midnight in the Netherlands, and any date can be asked for" {
  play(() => {
    family = Family("Vries")
    wait(24h * 6 + 13h + 50m)
    expect week_of(family).monday == on("2027-03-01")
    wait(10m)
    expect week_of(family).monday == on("2027-03-08")
    expect week_of(family, "0000-01-01").matches.is_empty()
    expect week_of(family, "9999-12-31") fails e and e.message == "There's no such week."
  })
}

// ## Through the page

test "the week shows its clash first, draws it, and then lists each day" with test_tabs {
  play(() => {
    club = Club()
    family = two_children(club)
    _ = club.post(club.girls, away("Laren", saturday, "09:30-10:30"))
    _ = club.post(club.boys, away("Kampong", saturday, "11:30-12:00", travel: 60))
    _ = club.set_canceled(club.post(club.boys, away("SCHC", sunday, "10:00-11:00")), true)
    tab = family.parent.open_tab("/")
    expect tab.texts(css("hgroup > *")) == ["This week", "1 March to 7 March 2027"]
    expect tab.texts(css(".verdict > *")) == ["1 clash", "2 matches", "1 driver"]
    expect tab.texts(css("main h2"))
      == ["Saturday 6 March, 10:30–11:00", "Saturday 6 March", "Sunday 7 March"]
    expect tab.is_visible("You need 2 drivers and have 1.")
    expect tab.texts(css(".clash h3")) == ["MO12-1 against Laren", "JO10-2 against Kampong"]
    expect tab.texts(css(".day .travel"))
      == ["Leave 09:00, back 11:00 (30 min each way)", "Leave 10:30, back 13:00 (60 min each way)"]
    expect tab.texts(css(".week-strip .short > *"))
      == ["Sat 6", "1 driver", "09:30 Noor", "11:30 Sem"]
    expect tab.count(css(".week-strip .badge")) == 2 and tab.count(css(".called-off")) == 1

    // The drawing spans four hours, so each is a quarter of it.
    expect tab.texts(css(".hour")) == ["09:00", "10:00", "11:00", "12:00", "13:00"]
    for (bar, style) in [
      (css(".lane-1 .trip"), "left: 0%; width: 50%;"),
      (css(".lane-1 .play"), "left: 12.5%; width: 25%;"),
      (css(".lane-2 .trip"), "left: 37.5%; width: 62.5%;"),
      (css(".shortage"), "left: 37.5%; width: 12.5%;"),
    ] {
      expect tab.attribute(bar, "style") == style
    }
  })
}

test "an open week follows the coach, and a second driver ends the clash" with test_tabs {
  play(() => {
    club = Club()
    tab = two_children(club).parent.open_tab("/")
    expect tab.is_visible("Your children have no matches this week.")
    for team_id in [club.girls, club.boys] {
      _ = club.post(team_id, away("Laren", "2027-03-13", "10:00-11:00"))
    }

    expect becomes_true(5s, () => tab.is_visible("1 clash the week after"))
    tab.click("The week after")
    expect tab.is_visible("Next week")
    expect tab.is_visible(
      "You need 2 drivers and have 1. These are at the same place, so one car may do."
    )

    tab.click("Household")
    tab.type("Drivers", "2")
    tab.click("Save household")
    tab.back()
    expect tab.texts(css(".verdict > *")) == ["No clashes", "2 matches", "2 drivers"]
    tab.click("Today")
    expect tab.is_visible("This week")
  })
}

test "a clash says that its matches are at one place, whatever the capitals and spaces"
    with test_tabs {
  play(() => {
    day = MatchDay()
    _ = day.club.change(day.gooi, matches.Details { ..day.gooi.details, place: "sportpark laren " })
    tab = day.jansen.parent.open_tab("/")
    expect tab.texts(css(".clash h2")) == ["Saturday 6 March, 10:30–11:45"]
    expect tab.is_visible(
      "You need 2 drivers and have 1. These are at the same place, so one car may do."
    )
  })
}

test "the seventh child has the first one's color on every screen" with test_tabs {
  play(() => {
    day = MatchDay()
    for number in 2..=6 { _ = day.vries.add_child("Child {number}", []) }
    _ = day.vries.add_child("Gijs", [day.club.boys])
    tab = day.vries.parent.open_tab("/household")
    expect tab.texts(css(".child.hue-1")) == ["Noor", "Gijs"]
    expect tab.texts(css(".child.hue-6")) == ["Child 6"]
    tab.visit("/")
    expect tab.texts(css(".match .hue-1")) == ["Noor", "Gijs"]
    expect tab.texts(css(".week-strip .hue-1")) == ["10:00 Noor", "11:00 Gijs"]
    expect tab.texts(css(".lane-1")) == ["Laren", "Gooi"]
  })
}

test "a match that the family only drives to has the last color, and the team's name"
    with test_tabs {
  play(() => {
    day = MatchDay()
    day.bakker.parent.send(Server.children.remove(day.lot))
    expect day.bakker.parent.open_tab("/").texts(css(".week-strip .hue-6")) == ["10:00 MO12-1"]
  })
}

test "an empty week says what to do next" with test_tabs {
  play(() => {
    expect invited("ann").0.open_tab("/").is_visible("Set up your household")
    expect Family("Bakker").parent.open_tab("/").is_visible("Add your children")
  })
}

test "a match's row has its times, place and note, and the strip marks today" with test_tabs {
  play(() => {
    club = Club()
    _ = club.post(club.girls, matches.Details {
      ..away("Laren", saturday, "22:30-23:45"),
      note: "White shirts",
    })

    family = two_children(club)
    wait(48h)
    tab = family.parent.open_tab("/?day=2027-03-08")
    tab.click("The week before")
    expect tab.texts(css(".week-strip [aria-current] p")) == ["Wed 3"]
    expect tab.texts(css(".kick-off")) == ["22:30 to 23:45"]
    expect tab.texts(css(".about > p"))
      == ["Sportpark Laren", "Leave 22:00, back Sunday 00:15 (30 min each way)", "White shirts"]
  })
}

test "a clash of three trips may need just two drivers, and can run past midnight" with test_tabs {
  play(() => {
    club = Club()
    family = two_children(club)
    _ = family.add_child("Fien", [club.juniors])
    _ = club.post(club.girls, away("Laren", saturday, "21:00-23:30", travel: 60))
    _ = club.post(club.boys, away("Kampong", saturday, "21:00-22:00", travel: 0))
    _ = club.post(club.juniors, away("SCHC", saturday, "22:30-23:45"))
    tab = family.parent.open_tab("/")
    expect tab.texts(css(".clash h2")) == ["Saturday 6 March, 21:00 to Sunday 00:15"]
    expect tab.is_visible("You need 2 drivers and have 1.") and tab.count(css(".clash .match")) == 3
  })
}

test "a clash that lasts over a week says on which date it ends" with test_tabs {
  play(() => {
    (club, family) = (Club(), Family("Loper", drivers: 0))
    _ = family.add_child("Pim", [club.girls])
    for day in 3..=9 {
      _ = club.post(club.girls, away("Camp", "2027-03-0{day}", "00:15-23:45"))
    }

    expect family.parent.open_tab("/").texts(css(".clash h2"))
      == ["Tuesday 2 March, 23:45 to Wednesday 10 March, 00:15"]
  })
}

// No mutation saves such rows any more, so this makes them by hand. Ann drives Bo's child.
test "an offer that an earlier release left with no driver is overbooked until it has one" {
  var db = sample_state()
  for name in ["ann", "bo", "cy"] { db.feeds.insert(name, name) }
  for drivers in 0..=1 {
    _ = db.households.update("ann's", household => { household.drivers = drivers })
    (ann, bo, cy) = (coming_match(db, "ann"), coming_match(db, "bo"), coming_match(db, "cy"))
    expect ann.own_car?.is_at_risk == (drivers == 0)
    expect bo.players[0].ride?.is_at_risk == (drivers == 0) and not bo.needs_driver
    expect cy.open_cars.is_empty() == (drivers == 0)
  }
}

fn coming_match(db: State, feed_code: Str) -> WeekMatch {
  parent = access.subscriber(db, feed_code) else panic("they have a link")
  now = Moment.epoch()
  copy shown_matches(db, parent, now, outings.between(db, parent, now, now + 24h))[0]
}
