// One of a family's matches: who plays where, and when to leave.
import icons { Icon }
import time { Date }
import zone { LocalTime }
import ../../share/wording
import ../../src/week { WeekMatch, WeekPlayer }
import ./children_list { ChildBadge }
import ./schedule { SideBadge }

fn is_playing(player: WeekPlayer) -> Bool { player.plan is not some(:not_playing) }

// A match takes the color of its first child who's playing, or else of its first child.
pub fn hue(game: WeekMatch) -> Int {
  first = game.players.first_where(is_playing) else game.players.first()
  (first?.position else 5) % 6 + 1
}

// The children who are playing, or the team if the household has no child in it.
pub fn who(game: WeekMatch) -> Text {
  if game.players.is_empty() { return game.fixture.team_name }
  wording.listed(game.players.filter(is_playing).map(player => player.name))
}

pub fn not_playing(game: WeekMatch) -> Text? {
  names = game.players.filter(player => not is_playing(player)).map(player => player.name)
  if names.is_empty() { none } else { wording.listed(names) }
}

// Whether nobody from the household goes, to play or to drive.
pub fn is_skipped(game: WeekMatch) -> Bool {
  not game.needs_driver and not game.players.any(is_playing)
}

// `children` say how the family gets there.
pub view MatchRow(game: WeekMatch, children: view()) {
  live fixture = game.fixture
  live details = game.fixture.details

  <div class="match" class.called-off={@fixture.is_canceled}>
    <p class="kick-off">
      <b>{wording.clock(@details.starts)}</b>" to {wording.clock(@details.ends)}"
    </p>
    <div class="about">
      <div class="row">
        for player in game.players {
          <ChildBadge name={player.name} position={player.position}/>
        }
        <h3>
          <a href="/teams/{@fixture.team_id}">{@fixture.team_name}</a>" against {@details.opponent}"
        </h3>
        <SideBadge fixture={@fixture}/>
      </div>
      <p class="with-icon place"><Icon name={icons.map_pin}/>{@details.place}</p>
      if not @fixture.is_canceled {
        <p class="with-icon travel">
          <Icon name={icons.route}/>
          "Leave {time_from(@details.date, @fixture.leaves)}, back {time_from(@details.date, @fixture.is_back)} ({@details.travel_minutes} min each way)"
        </p>
      }
      if not @details.note.is_blank() {
        <p class="with-icon"><Icon name={icons.message_square}/>{@details.note}</p>
      }
    </div>
    children()
  </div>
}

// A time on any day but the match's says which.
fn time_from(day: Date, at: LocalTime) -> Text {
  if at.date == day {
    wording.clock(at.time)
  } else {
    "{wording.weekday(at.date)} {wording.clock(at.time)}"
  }
}
