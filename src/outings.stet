// Gathers a household's matches from all of its children's teams.
import ./access { Parent }
import ./clashes { Outing, Player }
import ./rows { Child, Match }
import ./state { State }

// One for each of the household's matches that starts from `from` up to `until`, earliest first.
pub fn between(db: State, parent: Parent, from: Moment, until: Moment) -> List<Outing> {
  claim are_all_between(result, db, parent.household_id, from, until)

  children = parent.children(db)
  games = matches_between(db, parent, children, from, until)
  var found = List<Outing>()
  for match_id, game in games {
    invariant found.all_distinct(outing => outing.match_id)
    invariant every outing in found {
      is_as_saved(outing, db, parent.household_id)
        and from <= outing.game.starts < until
        and not _rest.has(outing.match_id)
    }

    invariant every id, _ in games {
      _rest.has(id) or any outing in found { outing.match_id == id }
    }

    found.push(Outing {
      match_id,
      game,
      players: players_in(db, parent, children, match_id, game),
      offers_seats: parent.own_car(db, match_id) is not none,
    })
  }

  prove are_all_between(found, db, parent.household_id, from, until)
  earliest_first(found)
}

fn earliest_first(found: [Outing]) -> List<Outing> {
  claim is_permutation(result, found)

  found.sorted_by(outing => (outing.game.starts, outing.match_id[..]))
}

fn matches_between(
  db: State,
  parent: Parent,
  children: [(Text, Child)],
  from: Moment,
  until: Moment,
) -> Map<Text, Match> {
  proved require db.lists_children(parent.household_id, children)
  claim every id, game in result {
    db.matches.row(id) == game
      and from <= game.starts < until
      and is_theirs(db, parent.household_id, id, game)
  }

  claim every id: Text {
    if db.matches.row(id) is some(game)
        and from <= game.starts < until
        and is_theirs(db, parent.household_id, id, game) {
      result.has(id)
    }
  }

  var games = Map<Text, Match>()
  team_ids = children.flat_map(((_, child)) => child.team_ids)
  for done, team_id in team_ids {
    invariant every id: Text {
      if db.matches.row(id) is some(game)
          and from <= game.starts < until
          and team_ids[..done].has(game.team_id) {
        games.has(id)
      }
    }

    for (match_id, game) in db.matches_between(team_id, from, until) { games[match_id] = game }
  }

  // An offer of seats stands even if the driver's own child has since left the team.
  driven = db.matches_driven_by(parent.household_id)
  for done, match_id in driven {
    invariant every id: Text {
      if db.matches.row(id) is some(game)
          and from <= game.starts < until
          and (team_ids.has(game.team_id) or driven[..done].has(id)) {
        games.has(id)
      }
    }

    game = db.saved_match(match_id)
    if from <= game.starts < until { games[match_id] = game }
  }

  games
}

fn players_in(
  db: State,
  parent: Parent,
  children: [(Text, Child)],
  match_id: Str,
  game: Match,
) -> List<Player> {
  proved require db.lists_children(parent.household_id, children)
  claim are_the_players(result, db, parent.household_id, match_id, game)

  children.filter(((_, child)) => child.team_ids.has(game.team_id)).map(((child_id, _)) => Player {
    child_id,
    has_ride: db.driver_of(match_id, child_id) is not none,
    plan: db.plans.get((parent.household_id, child_id, match_id)),
  })
}

// ## What the claims mean

pub spec fn plays_in(db: State, household_id: Str, child_id: Str, game: Match) -> Bool {
  db.children.row((household_id, child_id)) is some(child) and child.team_ids.has(game.team_id)
}

// Whether one of the household's children plays in the match, and has neither a seat nor a plan.
pub spec fn has_child_to_bring(db: State, household_id: Str, match_id: Str, game: Match) -> Bool {
  any child_id: Text {
    plays_in(db, household_id, child_id, game)
      and not db.has_seat(match_id, child_id)
      and not db.has_plan(household_id, child_id, match_id)
  }
}

// Whether one of the household's children plays in the match, or it has offered seats to it.
pub spec fn is_theirs(db: State, household_id: Str, match_id: Str, game: Match) -> Bool {
  db.cars.row((match_id, household_id)) is not none
    or any child_id: Text { plays_in(db, household_id, child_id, game) }
}

spec fn are_the_players(
  players: [Player],
  db: State,
  household_id: Str,
  match_id: Str,
  game: Match,
) -> Bool {
  (every player in players {
    plays_in(db, household_id, player.child_id, game)
      and player.has_ride == db.has_seat(match_id, player.child_id)
      and player.plan == db.plans.row((household_id, player.child_id, match_id))
  })
    and every child_id: Text {
      if plays_in(db, household_id, child_id, game) {
        any player in players { player.child_id == child_id }
      }
    }
}

// Whether the outing is one of the household's, and agrees with the saved rows.
pub spec fn is_as_saved(outing: Outing, db: State, household_id: Str) -> Bool {
  db.matches.row(outing.match_id) == outing.game
    and is_theirs(db, household_id, outing.match_id, outing.game)
    and are_the_players(outing.players, db, household_id, outing.match_id, outing.game)
    and outing.offers_seats == (db.cars.row((outing.match_id, household_id)) is not none)
}

pub spec fn are_all_between(
  found: [Outing],
  db: State,
  household_id: Str,
  from: Moment,
  until: Moment,
) -> Bool {
  found.all_distinct(outing => outing.match_id)
    and (every outing in found {
      is_as_saved(outing, db, household_id) and from <= outing.game.starts < until
    })
    and every id: Text {
      if db.matches.row(id) is some(game)
          and from <= game.starts < until
          and is_theirs(db, household_id, id, game) {
        any outing in found { outing.match_id == id }
      }
    }
}
