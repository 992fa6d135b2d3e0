import calls { Edit, ExportCall }
import server/scenarios
import ./club { Club, Family, away, refusal, saturday, wait_until }
import ./households { Details }
import ./main { play }
import ./matches { Fixture }
import ./rides { offering, taking }
import ./rows
import ./week { week_of }

with scenarios

// On Saturday, MO12-1 plays Laren at 10:00 and JO10-2 plays Gooi. The Bakkers and the Jansens have
// a child in each, and one driver. The Bakkers offer three seats to Laren, and Noor Vries has one.
pub data TwoMatches {
  club: Club,
  bakker: Family,
  vries: Family,
  jansen: Family,
  noor: Text,
  laren: Fixture,
  gooi: Fixture,
}

pub fn TwoMatches.new(gooi_hours: Str) -> TwoMatches {
  club = Club()
  (bakker, vries, jansen) = (Family("Bakker"), Family("Vries"), Family("Jansen"))
  for family in [bakker, jansen] {
    _ = family.add_child("Lot", [club.girls])
    _ = family.add_child("Tijn", [club.boys])
  }

  noor = vries.add_child("Noor", [club.girls])
  laren = club.post(club.girls, away("Laren", saturday, "10:00-11:15"))
  gooi = club.post(club.boys, away("Gooi", saturday, gooi_hours))
  bakker.parent.send(offering(laren, 3, "Clubhouse"))
  vries.parent.send(taking(laren, bakker, noor))
  TwoMatches { club, bakker, vries, jansen, noor, laren, gooi }
}

const at_laren = "MO12-1 against Laren on Saturday 6 March"

fn details_of(family: Family) -> Details {
  (family.parent.send(Server.households.mine()) else panic("they have one")).details
}

fn setting_drivers(family: Family, drivers: rows.DriverCount) -> ExportCall<Details> {
  was = details_of(family)
  Server.households.change(Edit.of(was, Details { ..was, drivers }))
}

// Each is written as "Laren 2", with the seats that it has left.
fn suggested_to(family: Family) -> List<Text> {
  week_of(family).matches
    .flat_map(game => game.open_cars.map(it => "{game.fixture.details.opponent} {it.seats_left}"))
}

test "an offer whose trip overlaps another's takes a second driver" {
  play(() => {
    day = TwoMatches("12:14-13:15")
    expect refusal(day.bakker.parent, offering(day.gooi, 2))
      == "You don't have enough drivers, since you've also offered seats to {at_laren}."
    _ = day.bakker.parent.send(setting_drivers(day.bakker, 2))
    expect refusal(day.bakker.parent, offering(day.gooi, 2)) == ""
  })
}

test "one driver can offer seats on two trips that only touch" {
  play(() => {
    day = TwoMatches(each("12:15-13:15", "08:00-09:00"))
    expect refusal(day.bakker.parent, offering(day.gooi, 2)) == ""
  })
}

test "a clash with a match that has no offer leaves an offer as it is" {
  play(() => {
    day = TwoMatches("11:00-12:00")
    expect week_of(day.bakker).clashes.size == 1 and suggested_to(day.jansen) == ["Laren 2"]
  })
}

test "a household keeps the driver that it has promised until the match is over" {
  play(() => {
    day = TwoMatches("11:00-12:00")
    refused = "That leaves too few drivers for {at_laren}. Withdraw your offer first."
    expect refusal(day.bakker.parent, setting_drivers(day.bakker, 0)) == refused
    expect details_of(day.bakker).drivers == 1 and suggested_to(day.jansen) == ["Laren 2"]
    wait_until(saturday, "11:14")
    expect refusal(day.bakker.parent, setting_drivers(day.bakker, 0)) == refused
    wait_until(saturday, "11:15")
    expect refusal(day.bakker.parent, setting_drivers(day.bakker, 0)) == ""
  })
}
