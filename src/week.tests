import server/scenarios { wait }
import ../share/wording
import ./club { Club, Family, away, on, saturday, sunday }
import ./main { play }

with scenarios

pub fn week_of(family: Family, day: Str? = none) -> Week {
  family.parent.send(Server.week.of(day.map(it => on(it)))) else panic("a family has a week")
}

// Each is written as "10:40–11:45 Laren Kampong".
pub fn clashes_in(shown: Week) -> List<Text> {
  shown.clashes.map(clash => {
    "{wording.hours(clash.from.time, clash.until.time)} {opponents(clash.trips).join(" ")}"
  })
}

fn opponents(games: [WeekMatch]) -> List<Text> { games.map(game => game.fixture.details.opponent) }

// Noor is in MO12-1 and Sem is in JO10-2. They have one driver.
pub fn two_children(club: Club) -> Family {
  family = Family("Vries", phone: "06 1111")
  _ = family.add_child("Noor", [club.girls])
  _ = family.add_child("Sem", [club.boys])
  family
}

test "a week merges the children's teams from Monday to Sunday, Dutch time" {
  play(() => {
    club = Club()
    family = two_children(club)
    _ = family.add_child("Fien", [club.girls])
    _ = club.post(club.girls, away("Late", "2027-03-14", "23:00-23:45"))
    _ = club.post(club.boys, away("Early", "2027-03-08", "00:00-00:30"))
    _ = club.post(club.boys, away("Before", sunday, "12:00-13:00"))
    _ = club.post(club.boys, away("After", "2027-03-15", "00:00-00:45", travel: 0))
    _ = club.post(club.juniors, away("Others", "2027-03-13", "10:00-11:00"))

    shown = week_of(family, "2027-03-11")
    expect shown.monday == on("2027-03-08") and opponents(shown.matches) == ["Early", "Late"]
    expect shown.matches.map(game => game.players.map(it => it.name).join(" "))
      == ["Sem", "Noor Fien"]

    // The trip to Late runs into the next week, so both weeks show the clash.
    expect clashes_in(shown) == ["00:00–00:15 Late After"]
    expect clashes_in(week_of(family, "2027-03-15")) == ["00:00–00:15 Late After"]
    expect clashes_in(week_of(family)) == [] and week_of(family).clashes_next_week == 1
  })
}

test "a clash comes and goes as a coach changes a match" {
  play(() => {
    club = Club()
    family = two_children(club)
    _ = club.post(club.girls, away("Laren", saturday, "10:00-11:15"))
    var game = club.post(club.boys, away("Kampong", saturday, "12:15-13:15"))
    expect clashes_in(week_of(family)) == []
    game = club.change(game, away("Kampong", saturday, "12:15-13:15", travel: 40))
    expect clashes_in(week_of(family)) == ["11:35–11:45 Laren Kampong"]
    game = club.set_canceled(game, true)
    expect clashes_in(week_of(family)) == [] and week_of(family).matches.size == 2
  })
}

test "travel is real time, even in the night that the clocks go forward" {
  play(() => {
    club = Club()
    family = two_children(club)
    _ = club.post(club.girls, away("Laren", "2027-03-28", "00:30-01:45", travel: 30))
    _ = club.post(club.boys, away("Kampong", "2027-03-28", "03:10-04:00", travel: 0))
    expect clashes_in(week_of(family, "2027-03-28")) == ["03:10–03:15 Laren Kampong"]
  })
}

test "a new week starts at midnight in the Netherlands, and any date can be asked for" {
  play(() => {
    family = Family("Vries")
    wait(24h * 6 + 13h + 50m)
    expect week_of(family).monday == on("2027-03-01")
    wait(10m)
    expect week_of(family).monday == on("2027-03-08")
    expect week_of(family, "0000-01-01").matches.is_empty()
    expect week_of(family, "9999-12-31") fails e and e.message == "There's no such week."
  })
}
