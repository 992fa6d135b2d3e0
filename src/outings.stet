// Gathers a household's matches from all of its children's teams.
import ./access { Parent }
import ./clashes { Outing, Player }
import ./rows { Match }
import ./state { State }

// One for each match that starts from `from` up to `until`, earliest first.
pub fn between(db: State, parent: Parent, from: Moment, until: Moment) -> List<Outing> {
  children = parent.children(db)
  var games = Map<Text, Match>()
  for team_id in children.flat_map(((_, child)) => child.team_ids) {
    for (match_id, game) in db.matches_between(team_id, from, until) { games[match_id] = game }
  }

  // An offer of seats stands even if the driver's own child has since left the team.
  for match_id in db.matches_driven_by(parent.household_id) {
    game = db.saved_match(match_id)
    if from <= game.starts < until { games[match_id] = game }
  }

  found = games.map((match_id, game) => Outing {
    match_id,
    game,
    players: children
      .filter(((_, child)) => child.team_ids.has(game.team_id))
      .map(((child_id, _)) => Player {
        child_id,
        has_ride: db.driver_of(match_id, child_id) is not none,
      }),
    offers_seats: parent.own_car(db, match_id) is not none,
  })

  found.sorted_by(outing => (outing.game.starts, outing.match_id[..]))
}
