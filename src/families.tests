// A family in a scene: what its parent can do, and what they see. A helper whose name ends in -ing
// only makes the call, so that a test can send it, race it or read its refusal.
import calls { Edit, ExportCall, Seen }
import test_tabs { css }
import zone
import server/scenarios { Reply, TestClient, anonymous }
import ../share/plan { Plan }
import ../share/wording
import ./absences
import ./car { PickupNote, SeatCount }
import ./children
import ./club { on, saturday }
import ./days
import ./feed
import ./households { ShownHousehold }
import ./matches { Fixture }
import ./notices
import ./parents
import ./people { invited }
import ./plans
import ./rides { Offer }
import ./rows { DriverCount, Name, Phone, TeamIds }
import ./week { Week }

// A household with one parent, who has its name.
pub data Family { id: Text, parent: TestClient, parent_id: Text }

pub fn Family.new(name: Name, drivers: DriverCount = 1, phone: Phone = "") -> Family {
  Family.started_by(invited(name), households.Details { name, drivers, phone })
}

pub fn Family.started_by(invitee: (TestClient, Text), details: households.Details) -> Family {
  (parent, parent_id) = invitee
  parent.send(Server.households.start(details))
  id = (parent.send(Server.households.mine()) else panic("it was just started")).id
  Family { id, parent, parent_id }
}

pub fn Family.add_child(self, name: Name, team_ids: TeamIds) -> Text {
  @parent.send(Server.children.add(children.Details { name, team_ids }))
}

// ## The household

pub fn own_household(family: Family) -> ShownHousehold {
  family.parent.send(Server.households.mine()) else panic("they have one")
}

// Whatever is left out stays as it is.
pub fn changing_household(
  family: Family,
  name: Name? = none,
  drivers: DriverCount? = none,
  phone: Phone? = none,
) -> ExportCall<households.Details> {
  was = own_household(family).details
  typed = households.Details {
    name: name else was.name,
    drivers: drivers else was.drivers,
    phone: phone else was.phone,
  }

  Server.households.change(Edit.of(was, typed))
}

// Returns the reply to its last call, for a scene that's played with two different secrets.
pub fn set_private_details(
  family: Family,
  child_id: Str,
  name: Name,
  phone: Phone,
  drivers: DriverCount? = none,
) -> Reply {
  listed = own_household(family).children
  was = listed.first_where(it => it.id == child_id)?.details else panic("it's theirs")
  renamed = children.Details { ..was, name }
  _ = family.parent.send(Server.children.change(child_id, Edit.of(was, renamed)))
  family.parent.post_call(changing_household(family, drivers: drivers, phone: phone))
}

pub fn invitation_from(parent: TestClient) -> Text {
  parent.send(Server.parents.invite())
  parent.send(Server.parents.invitation_code()) else panic("it was just made")
}

pub fn partner_of(family: Family) -> TestClient {
  (partner, _) = invited("Bo")
  partner.send(Server.parents.accept(invitation_from(family.parent)))
  partner
}

// ## Rides and plans

pub fn offering(game: Fixture, seats: SeatCount, note: PickupNote = "") -> ExportCall<()> {
  Server.rides.offer(Seen.of(game), Offer { seats, note })
}

// `riders` are the ids of the children that the driver saw in their car.
pub fn withdrawing(game: Fixture, riders: List<Text> = []) -> ExportCall<()> {
  Server.rides.withdraw(game.id, Seen.of(riders))
}

pub fn taking(game: Fixture, driver: Family, child_id: Str) -> ExportCall<()> {
  Server.rides.take_seat(Seen.of(game), driver.id, child_id)
}

pub fn marking(
  game: Fixture,
  child_id: Str,
  chosen: Plan,
  asked_about: Text? = none,
) -> ExportCall<()> {
  Server.plans.make(Seen.of(game), child_id, chosen, asked_about)
}

pub fn clearing(game: Fixture, child_id: Str) -> ExportCall<()> {
  Server.plans.clear(Seen.of(game), child_id)
}

// ## Days

// The number that's set for a day, if any.
pub fn set_for(family: Family, date: Str) -> DriverCount? {
  week_of(family, date).days.first_where(it => it.date == on(date))?.details.drivers
}

pub fn setting_day(family: Family, date: Str, drivers: DriverCount?) -> ExportCall<days.Details> {
  was = days.Details { drivers: set_for(family, date) }
  Server.days.change(on(date), Edit.of(was, days.Details { drivers }))
}

pub fn set_day(family: Family, date: Str, drivers: DriverCount?) {
  _ = family.parent.send(setting_day(family, date, drivers))
}

// It confirms the list that the family would be shown now.
pub fn being_away(family: Family, date: Str = saturday) -> ExportCall<()> {
  Server.absences.declare(on(date), Seen.of(family.parent.send(Server.absences.preview(on(date)))))
}

pub fn go_away(family: Family, date: Str = saturday) {
  family.parent.send(being_away(family, date))
}

// ## What a family sees

pub fn week_of(family: Family, day: Str? = none) -> Week {
  family.parent.send(Server.week.of(day.map(it => on(it)))) else panic("a family has a week")
}

// Each is written as "10:40–11:45 Laren Kampong".
pub fn clashes_in(shown: Week) -> List<Text> {
  shown.clashes.map(clash => {
    opponents = clash.trips.map(game => game.fixture.details.opponent)
    "{wording.hours(clash.from.time, clash.until.time)} {opponents.join(" ")}"
  })
}

// Each is written as "Sat 09:30 to Sat 12:30 needs 2 has 0".
pub fn shortages_of(family: Family) -> List<Text> {
  week_of(family).clashes
    .map(it => "{when(it.from)} to {when(it.until)} needs {it.needed} has {it.available}")
}

fn when(at: zone.LocalTime) -> Text {
  "{wording.weekday(at.date).first_bytes(3)} {wording.clock(at.time)}"
}

// Each is written as "Eva: Own way".
pub fn plans_of(family: Family, day: Str = saturday) -> List<Text> {
  week_of(family, day).matches
    .flat_map(game => game.players.filter_map(it => it.plan.map(made => "{it.name}: {made.label}")))
}

// The free seats of each car that's suggested to the family.
pub fn seats_open_to(family: Family) -> List<Int> {
  week_of(family).matches.flat_map(game => game.open_cars.map(it => it.seats_left))
}

pub fn told(family: Family) -> List<Text> {
  family.parent.send(Server.notices.mine()).map(notice => notice.text)
}

// What the page says at its top, and then beside each ride.
pub fn warnings_for(family: Family) -> (List<Text>, List<Text>) {
  tab = family.parent.open_tab("/")
  found = (tab.texts(css("main > .overbooked")), tab.texts(css(".tile .overbooked")))
  tab.close()
  found
}

pub fn is_unwarned(family: Family) -> Bool {
  (at_top, beside_rides) = warnings_for(family)
  at_top.is_empty() and beside_rides.is_empty()
}

pub fn link_for(family: Family) -> Text {
  family.parent.send(Server.feed.start())
  "/calendar/{family.parent.send(Server.feed.code()) else panic("it was just made")}"
}

// The values of the feed's lines that have this name.
pub fn feed_values(link: Str, name: Str) -> List<Text> {
  text = anonymous().get(link).body.replace("\r\n ", "")
  text.lines().filter_map(line => line.strip_prefix("{name}:").map(value => Text(value)))
}
