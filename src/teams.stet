// The club's teams, which staff manage.
import calls { Edit }
import unicode
import server/backend { Now, Staff, Tx, User }
import ./access { Member }
import ./account
import ./matches { Fixture }
import ./roles { Role }
import ./rows { CoachIds, Name, Team }
import ./state { State }

// What staff edit.
pub data Settings { name: Name, coach_ids: CoachIds }

pub data ShownTeam {
  key id: Text,
  settings: Settings,
  coach_names: List<Text>,
  is_my_team: Bool,  // whether the user is one of its coaches
  may_coach: Bool,
}

pub data ListedTeam { team: ShownTeam, next_match: Fixture? }

fn Settings.new(team: Team) -> Settings { Settings { name: team.name, coach_ids: team.coach_ids } }

fn shown(db: State, member: Member, id: Str, team: Team) -> ShownTeam {
  ShownTeam {
    id,
    settings: Settings(team),
    coach_names: team.coach_ids.map(coach_id => account.name_of(db, coach_id)),
    is_my_team: team.coach_ids.has(member.id),
    may_coach: member.may_coach(team),
  }
}

export query list(user: User, now: Now, db: State) -> List<ListedTeam> {
  member = access.member(user)
  teams = access.teams(db, member).map(((id, team)) => ListedTeam {
    team: shown(db, member, id, team),
    next_match: matches.next_of(db, id, now),
  })

  teams.sorted_by(listed => unicode.name_key(listed.team.settings.name))
}

export query one(user: User, db: State, id: Text) -> ShownTeam {
  member = access.member(user)
  shown(db, member, id, access.team(db, member, id))
}

export mutation add(_: Staff, edit db: State, edit tx: Tx, name: Name) -> Text {
  id = tx.new_id()
  save(edit db, id, Team { name })
  id
}

export mutation change(
  _: Staff,
  edit db: State,
  edit tx: Tx,
  id: Text,
  settings: Edit<Settings>,
) -> Settings {
  saved = db.teams.get(id) else fail calls.not_found("That team has been removed.")
  Settings { name, coach_ids } = settings.over(Settings(saved))
  for coach_id in coach_ids {
    if not saved.coach_ids.has(coach_id) and not is_let_in(tx, coach_id) {
      fail calls.invalid("A coach has to be someone whom the club has let in.")
    }
  }

  if Set.of(coach_ids).size < coach_ids.size { fail calls.invalid("A coach is listed twice.") }
  save(edit db, id, Team { name, coach_ids })
  Settings { name, coach_ids }
}

export mutation remove(_: Staff, edit db: State, id: Text) {
  if db.matches.count_by(it => it.team, id) > 0 {
    fail calls.invalid("A team that has matches can't be removed.")
  }

  if db.children.count_by(it => it.team, id) > 0 {
    fail calls.invalid("A team that has players can't be removed.")
  }

  db.teams.remove(id)
}

fn is_let_in(tx: Tx, user_id: Str) -> Bool {
  tx.members.get(user_id) is some(person)
    and person.role >= Role.member.rank()
    and not person.disabled
}

fn save(edit db: State, id: Text, team: Team) {
  if db.teams.has_conflict(id, team) {
    fail calls.invalid("There's already a team with that name.", field: "name")
  }

  db.teams.put(id, team)
}
