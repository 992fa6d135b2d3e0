// The Saturday that most scenes start from. MO12-1 plays Laren at 10:00, and JO10-2 plays Gooi at
// 11:00. Each household has one driver.
// - The Jansens have Eva in MO12-1 and Daan in JO10-2, so they have a clash.
// - The Bakkers have Lot in MO12-1, and offer seats to Laren.
// - The Vries family has Noor in MO12-1.
import ./car { SeatCount }
import ./club { Club, away, saturday }
import ./families { Family, offering, taking }
import ./matches { Fixture }
import ./rows { Name }

pub data MatchDay {
  club: Club,
  jansen: Family,
  bakker: Family,
  vries: Family,
  eva: Text,
  daan: Text,
  lot: Text,
  noor: Text,
  laren: Fixture,
  gooi: Fixture,
}

// The two matches, as a notice or a refusal names them.
pub const laren_title = "MO12-1 against Laren on Saturday 6 March"
pub const gooi_title = "JO10-2 against Gooi on Saturday 6 March"

pub const meeting_place = "From the clubhouse"

// Noor has one of the Bakkers' seats.
pub fn MatchDay.new(seats: SeatCount = 3, gooi_hours: Str = "11:00-12:00") -> MatchDay {
  day = MatchDay.with_empty_car(seats: seats, gooi_hours: gooi_hours)
  day.seat_noor()
  day
}

pub fn MatchDay.with_empty_car(seats: SeatCount = 1, gooi_hours: Str = "11:00-12:00") -> MatchDay {
  club = Club()
  vries = Family("Vries", phone: "06 1111")
  bakker = Family("Bakker", phone: "06 2222")
  jansen = Family("Jansen", phone: "06 3333")
  (eva, daan) = (jansen.add_child("Eva", [club.girls]), jansen.add_child("Daan", [club.boys]))
  (lot, noor) = (bakker.add_child("Lot", [club.girls]), vries.add_child("Noor", [club.girls]))
  laren = club.post(club.girls, away("Laren", saturday, "10:00-11:15"))
  gooi = club.post(club.boys, away("Gooi", saturday, gooi_hours))
  bakker.parent.send(offering(laren, seats, meeting_place))
  MatchDay { club, jansen, bakker, vries, eva, daan, lot, noor, laren, gooi }
}

pub fn MatchDay.seat_noor(self) { @vries.parent.send(taking(@laren, @bakker, @noor)) }
pub fn MatchDay.seat_eva(self) { @jansen.parent.send(taking(@laren, @bakker, @eva)) }

// Another family with a child in MO12-1, and that child's id.
pub fn MatchDay.teammate(self, name: Name) -> (Family, Text) {
  family = Family(name)
  child_id = family.add_child("Little {name}", [@club.girls])
  (family, child_id)
}
