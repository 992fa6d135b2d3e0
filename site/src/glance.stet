// How a match looks at a glance, in the row of days and in the timeline.
import ../../share/wording
import ../../src/week { WeekMatch, WeekPlayer }
import ./colors { child_hue, childless_hue }

fn is_playing(player: WeekPlayer) -> Bool { player.plan is not some(:not_playing) }

// A match takes the color of its first child who's playing, or else of its first child.
pub fn hue(game: WeekMatch) -> Int {
  first = game.players.first_where(is_playing) else game.players.first()
  first.map(player => child_hue(player.position)) else childless_hue
}

// The children who are playing, or the team if the household has no child in it.
pub fn who(game: WeekMatch) -> Text {
  if game.players.is_empty() { return game.fixture.team_name }
  wording.listed(game.players.filter(is_playing).map(player => player.name))
}

pub fn not_playing(game: WeekMatch) -> Text? {
  names = game.players.filter(player => not is_playing(player)).map(player => player.name)
  if names.is_empty() { none } else { wording.listed(names) }
}

// Whether nobody from the household goes, to play or to drive.
pub fn is_skipped(game: WeekMatch) -> Bool {
  not game.needs_driver and not game.players.any(is_playing)
}
