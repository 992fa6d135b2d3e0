// The rules that every change to the saved data has to follow. Each is tested as a change is saved,
// and `proved require` has `stet prove` show that no mutation can break it.
import server/saved_state { Tx }
import ./roles { Role }
import ./state { State }

fn is_by_staff(tx: Tx) -> Bool { tx.role >= Role.staff.rank() }

pub fn keep_club_rules(before: State, after: State, edit tx: Tx) {
  only_own_name = after.names.all_changes(before.names, (id, _, _) => id == tx.user_id)
  tx.guard_rule("only staff can set someone else's name", only_own_name or is_by_staff(tx))

  same_teams = after.teams.all_changes(before.teams, (_, _, _) => false)
  kept_teams = tx.keeps_rule("only staff can change a team", same_teams or is_by_staff(tx))
  proved require kept_teams
}
