// Who may see and do what. Queries and mutations get their rows from these functions, and don't
// test the user themselves.
import calls
import server/backend { User }
import ./roles { Role }
import ./state { Match, State, Team }

// Someone whom staff have let in. Only this module can make one, so an export can't skip the check.
pub check Member { pub readonly id: Text, is_staff: Bool }

pub fn member(user: User) -> Member {
  claim succeeds == (user.role >= Role.member.rank())

  if user.role < Role.member.rank() {
    fail calls.forbidden("The club hasn't let you in yet.").with_code("waiting")
  }

  Member { id: user.id, is_staff: user.role >= Role.staff.rank() }
}

// ## Teams

// Every team, by id.
pub fn teams(db: State, _: Member) -> List<(Text, Team)> { db.teams.all().to_list() }

pub fn team(db: State, _: Member, id: Str) -> Team {
  db.teams.get(id) else fail calls.not_found("There's no such team.")
}

// Staff stand in for any team's coach.
pub fn Member.may_coach(self, of_team: Team) -> Bool { @is_staff or of_team.coach_ids.has(@id) }

pub fn check_coaches(db: State, caller: Member, team_id: Str) {
  if not caller.may_coach(team(db, caller, team_id)) {
    fail calls.forbidden("Only this team's coaches can change its matches.")
  }
}

// ## Matches

// All of a team's matches, by id, earliest first.
pub fn matches_of(db: State, _: Member, team_id: Str) -> List<(Text, Match)> {
  db.matches.all_with_key(it => it.team, team_id).to_list().sorted_by(((_, game)) => game.starts)
}

pub fn one_match(db: State, _: Member, id: Str) -> Match {
  db.matches.get(id) else fail calls.not_found("That match has been deleted.")
}

pub fn match_to_change(db: State, caller: Member, id: Str, now: Moment) -> Match {
  game = one_match(db, caller, id)
  check_coaches(db, caller, game.team_id)
  if game.phase(now) is :over { fail calls.invalid("That match is over.") }
  game
}
