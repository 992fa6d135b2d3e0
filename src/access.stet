// Who may see and do what. Queries and mutations get their rows from these functions, and don't
// test the user themselves.
import server/backend { User }
import ./state { State, Team }

// Every team, by id.
pub fn teams(db: State, _user: User) -> List<(Text, Team)> { db.teams.all().to_list() }
