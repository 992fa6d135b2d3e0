// The club's teams, which staff manage.
import calls
import unicode
import server/backend { Staff, Tx, User }
import ./access
import ./state { State, Team }

pub type Name = state.Name

pub data ListedTeam { key id: Text, name: Text }

export query list(user: User, db: State) -> List<ListedTeam> {
  teams =
    access.teams(db, access.member(user)).map(((id, team)) => ListedTeam { id, name: team.name })
  teams.sorted_by(team => unicode.name_key(team.name))
}

export mutation add(_: Staff, edit db: State, edit tx: Tx, name: Name) -> Text {
  id = tx.new_id()
  save(edit db, id, Team { name })
  id
}

fn save(edit db: State, id: Text, team: Team) {
  if db.teams.has_conflict(id, team) {
    fail calls.invalid("There's already a team with that name.", field: "name")
  }

  db.teams.put(id, team)
}
