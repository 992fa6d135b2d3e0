// What each of the rules in `State.rules` means. A rule compares the saved data before a change
// with what it would be after.
import server/saved_state { Tx }
import ./roles { Role }
import ./state { State }

fn is_by_staff(tx: Tx) -> Bool { tx.role >= Role.staff.rank() }

fn is_by_coach(db: State, tx: Tx, team_id: Str) -> Bool {
  is_by_staff(tx) or (db.teams.get(team_id) is some(team) and team.coach_ids.has(tx.user_id))
}

// ## The club

pub fn names_are_own(before: State, after: State, tx: Tx) -> Bool {
  is_by_staff(tx) or after.names.all_changes(before.names, (id, _, _) => id == tx.user_id)
}

pub fn teams_are_by_staff(before: State, after: State, tx: Tx) -> Bool {
  is_by_staff(tx) or after.teams.all_changes(before.teams, (_, _, _) => false)
}

// ## Matches

pub fn matches_are_by_coaches(before: State, after: State, tx: Tx) -> Bool {
  after.matches.all_changes(before.matches, (_, old_game, new_game) => {
    (old_game is not some(was) or is_by_coach(before, tx, was.team_id))
      and (new_game is not some(game) or is_by_coach(before, tx, game.team_id))
  })
}

pub fn played_matches_stay(before: State, after: State, tx: Tx) -> Bool {
  after.matches.all_old_rows(before.matches, game => tx.now < game.ends)
}

// A reference takes two tests, since it can be broken from either end.
pub fn matches_have_teams(before: State, after: State) -> Bool {
  State { teams, matches, .. } = after
  matches.all_new_values(before.matches, game => game.team_id, id => teams.has(id))
    and teams.all_changes(
      before.teams,
      (id, _, _) => teams.has(id) or matches.count_by(it => it.team, id) == 0,
    )
}

// ## Households

fn is_by_parent(db: State, tx: Tx, household_id: Str) -> Bool {
  db.parents.get(tx.user_id) == household_id
}

pub fn households_are_by_parents(before: State, after: State, tx: Tx) -> Bool {
  own_households = after.households.all_changes(before.households, (id, was, _) => {
    is_by_parent(before, tx, id) or (was is none and is_by_parent(after, tx, id))
  })

  own_children =
    after.children.all_changes(before.children, (key, _, _) => is_by_parent(before, tx, key.0))
  own_households and own_children
}

pub fn parents_are_invited(before: State, after: State, tx: Tx) -> Bool {
  own_invitations = after.invitations.all_changes(before.invitations, (id, _, invitation) => {
    is_by_parent(before, tx, id)
      or (invitation is none and (is_by_parent(after, tx, id) or is_by_staff(tx)))
  })

  own_invitations and after.parents.all_changes(before.parents, (user_id, left, joined) => {
    (left is not some(old_id) or is_by_parent(before, tx, old_id))
      and (joined is not some(new_id)
        or (user_id == tx.user_id and is_open(before, after, tx, new_id)))
  })
}

// A household is open to the one who starts it, and to someone who uses up its invitation.
fn is_open(before: State, after: State, tx: Tx, household_id: Str) -> Bool {
  if not before.households.has(household_id) { return true }
  before.invitations.get(household_id) is some(invitation)
    and tx.now < invitation.expires
    and not after.invitations.has(household_id)
}

pub fn children_have_teams(before: State, after: State) -> Bool {
  State { teams, children, .. } = after
  children.all_new_values(
    before.children,
    child => child.team_ids,
    ids => ids.all(id => teams.has(id)),
  )
    and teams.all_changes(
      before.teams,
      (id, _, _) => teams.has(id) or children.count_by(it => it.team, id) == 0,
    )
}
