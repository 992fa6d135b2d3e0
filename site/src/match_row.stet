// One of a family's matches: who plays where, and when to leave.
import icons { Icon }
import time { Date }
import zone { LocalTime }
import ../../share/wording
import ../../src/week { WeekMatch }
import ./children_list { ChildBadge }
import ./schedule { SideBadge }

// `children` say how the family gets there.
pub view MatchRow(game: WeekMatch, children: view()) {
  live fixture = game.fixture
  live details = game.fixture.details

  <div class="match" class.called-off={@fixture.is_canceled}>
    <p class="kick-off">
      <b>{wording.clock(@details.starts)}</b>" to {wording.clock(@details.ends)}"
    </p>
    <div class="about">
      <div class="row">
        for player in game.players {
          <ChildBadge name={player.name} position={player.position}/>
        }
        <h3>
          <a href="/teams/{@fixture.team_id}">{@fixture.team_name}</a>" against {@details.opponent}"
        </h3>
        <SideBadge fixture={@fixture}/>
      </div>
      <p class="with-icon place"><Icon name={icons.map_pin}/>{@details.place}</p>
      if not @fixture.is_canceled {
        <p class="with-icon travel">
          <Icon name={icons.route}/>
          "Leave {time_from(@details.date, @fixture.leaves)}, back {time_from(@details.date, @fixture.is_back)} ({@details.travel_minutes} min each way)"
        </p>
      }
      if not @details.note.is_blank() {
        <p class="with-icon"><Icon name={icons.message_square}/>{@details.note}</p>
      }
    </div>
    children()
  </div>
}

// A time on any day but the match's says which.
fn time_from(day: Date, at: LocalTime) -> Text {
  if at.date == day {
    wording.clock(at.time)
  } else {
    "{wording.weekday(at.date)} {wording.clock(at.time)}"
  }
}
