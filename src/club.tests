// A small club for scenes to start from. families.tests has its families, and match_day.tests sets
// up a Saturday. A scene begins on Monday 1 March 2027, at 10:00 Dutch time.
import calls { Edit, ExportCall, Seen }
import json
import time { Date, TimeOfDay }
import server/scenarios { TestClient, checkpoint, wait }
import ./account { signed_in }
import ./club_time
import ./matches { Details, Fixture }
import ./people { invited }
import ./rows { DriverCount, Name, Phone, TeamIds, TravelMinutes }
import ./teams { appoint }

pub const saturday = "2027-03-06"
pub const sunday = "2027-03-07"

// The three teams are MO12-1, JO10-2 and MO16-3. Kim coaches them all.
pub data Club { admin: TestClient, coach: TestClient, girls: Text, boys: Text, juniors: Text }

pub fn Club.new() -> Club {
  (admin, (coach, coach_id)) = (signed_in("admin"), invited("Kim"))
  (girls, boys) = (add_team(admin, "MO12-1", coach_id), add_team(admin, "JO10-2", coach_id))
  juniors = add_team(admin, "MO16-3", coach_id)
  Club { admin, coach, girls, boys, juniors }
}

fn add_team(admin: TestClient, name: Name, coach_id: Str) -> Text {
  id = admin.send(Server.teams.add(name))
  _ = admin.send(appoint(id, name, coach_id))
  id
}

pub fn on(date: Str) -> Date { Date.parse(date) else panic("not a date") }
pub fn clock(shown: Str) -> TimeOfDay { TimeOfDay.parse(shown) else panic("not a time") }

// The server's time.
pub fn time_now() -> Moment {
  Moment.checked_from_ms(checkpoint().at) else panic("not a time")
}

pub fn moment(date: Str, shown: Str) -> Moment {
  club_time.moment(on(date), clock(shown)) else panic("the clocks skip that time")
}

pub fn wait_until(date: Str, shown: Str) { wait(moment(date, shown) - time_now()) }

// `hours` is written as "10:00-11:15".
pub fn away(opponent: Name, date: Str, hours: Str, travel: TravelMinutes = 30) -> Details {
  Details {
    opponent,
    place: "Sportpark {opponent}",
    date: on(date),
    starts: clock(hours[..5]),
    ends: clock(hours[6..]),
    travel_minutes: travel,
  }
}

pub fn Club.post(self, team_id: Str, details: Details) -> Fixture {
  @fixture(team_id, @coach.send(Server.matches.post(team_id, details)))
}

pub fn Club.change(self, game: Fixture, details: Details) -> Fixture {
  _ = @coach.send(Server.matches.change(game.id, Edit.of(game.details, details)))
  @fixture(game.team_id, game.id)
}

pub fn Club.set_canceled(self, game: Fixture, is_canceled: Bool) -> Fixture {
  @coach.send(Server.matches.set_canceled(Seen.of(game), is_canceled))
  @fixture(game.team_id, game.id)
}

fn Club.fixture(self, team_id: Str, id: Str) -> Fixture {
  schedule = @coach.send(Server.matches.schedule(team_id))
  copy (schedule.first_where(row => row.fixture.id == id) else panic("not listed")).fixture
}

// The message that a call is refused with, or "" if it works.
pub fn refusal<T: json.Json + Owned>(person: TestClient, call: ExportCall<T>) -> Text {
  _ = person.send(call) catch error { return error.message }
  ""
}
