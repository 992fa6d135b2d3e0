// Gathers a household's matches from all of its children's teams.
import ./access { Parent }
import ./clashes { Outing, Player }
import ./state { State }

// One for each match that starts from `from` up to `until`, earliest first.
pub fn between(db: State, parent: Parent, from: Moment, until: Moment) -> List<Outing> {
  children = parent.children(db)
  var found = List<Outing>()
  for team_id in Set.of(children.flat_map(((_, child)) => child.team_ids)) {
    for (match_id, game) in db.matches_between(team_id, from, until) {
      players = children
        .filter(((_, child)) => child.team_ids.has(team_id))
        .map(((child_id, _)) => Player { child_id, has_ride: false })
      found.push(Outing { match_id, game, players, offers_seats: false })
    }
  }

  found.sorted_by(outing => (outing.game.starts, outing.match_id[..]))
}
