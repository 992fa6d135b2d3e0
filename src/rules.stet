// The rules that every change to the saved data has to follow. Each is tested as a change is saved,
// and `proved require` has `stet prove` show that no mutation can break it.
import server/saved_state { Checks, Tx }
import ./roles { Role }
import ./state { State }

fn is_by_staff(tx: Tx) -> Bool { tx.role >= Role.staff.rank() }

fn is_by_coach(db: State, tx: Tx, team_id: Str) -> Bool {
  is_by_staff(tx) or (db.teams.get(team_id) is some(team) and team.coach_ids.has(tx.user_id))
}

pub fn keep_club_rules(before: State, after: State, edit tx: Tx) {
  only_own_name = after.names.all_changes(before.names, (id, _, _) => id == tx.user_id)
  tx.guard_rule("only staff can set someone else's name", only_own_name or is_by_staff(tx))

  same_teams = after.teams.all_changes(before.teams, (_, _, _) => false)
  kept_teams = tx.keeps_rule("only staff can change a team", same_teams or is_by_staff(tx))
  proved require kept_teams
}

pub fn keep_match_rules(before: State, after: State, edit tx: Tx) {
  only_coaches = after.matches.all_changes(before.matches, (_, old_game, new_game) => {
    (old_game is not some(was) or is_by_coach(before, tx, was.team_id))
      and (new_game is not some(game) or is_by_coach(before, tx, game.team_id))
  })

  kept_coaches = tx.keeps_rule("only a team's coaches and staff change its matches", only_coaches)
  proved require kept_coaches

  not_over = after.matches.all_old_rows(before.matches, game => tx.now < game.ends)
  kept_results = tx.keeps_rule("a match that's over isn't changed", not_over)
  proved require kept_results
}

// A reference takes two tests, since it can be broken from either end.
pub fn check_references(before: State, after: State, edit checks: Checks) {
  State { teams, matches, .. } = after

  has_team = matches.all_new_values(before.matches, game => game.team_id, id => teams.has(id))
    and teams.all_changes(
      before.teams,
      (id, _, _) => teams.has(id) or matches.count_by(it => it.team, id) == 0,
    )
  checks.guard_rule("a match's team exists", has_team)
}
