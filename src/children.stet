// A household's children, and the teams that they play in.
import calls { Edit }
import server/backend { Tx, User }
import server/private_rows { Private }
import ./access { Parent }
import ./car { Passenger }
import ./carpool
import ./plans
import ./requests
import ./rows { Child, Name, TeamIds }
import ./state { State }

// What a parent fills in.
pub data Details { name: Name, team_ids: TeamIds = [] }

// `position` is the child's place in the household's list, which gives them a color.
pub data ShownChild { key id: Text, position: Int, details: Details, team_names: List<Text> }

const max_children = 12

fn details_of(parent: Parent, child: Child) -> Details {
  Details { name: parent.open(child.name), team_ids: child.team_ids }
}

pub fn shown(db: State, parent: Parent) -> List<ShownChild> {
  var listed = List<ShownChild>()
  for position, (id, child) in parent.children(db) {
    team_names = child.team_ids.map(team_id => db.team_name(team_id))
    listed.push(ShownChild { id, position, details: details_of(parent, child), team_names })
  }

  listed
}

export mutation add(user: User, edit db: State, edit tx: Tx, details: Details) -> Text {
  parent = access.parent(db, user)
  if parent.children(db).size >= max_children {
    fail calls.invalid("A household can list up to {max_children} children.")
  }

  id = tx.new_id()
  db.children.insert((parent.household_id, id), to_save(db, parent, details))
  id
}

export mutation change(
  user: User,
  edit db: State,
  edit tx: Tx,
  id: Text,
  details: Edit<Details>,
) -> Details {
  parent = access.parent(db, user)
  typed = details.over(details_of(parent, parent.child(db, id)))
  db.children.put((parent.household_id, id), to_save(db, parent, typed))
  carpool.free_seats(
    edit db,
    Passenger { household_id: parent.household_id, child_id: id },
    typed.team_ids,
    tx.now,
  )
  plans.drop_for_child(edit db, parent, id, typed.team_ids)
  requests.drop_all_met(edit db, parent)
  typed
}

export mutation remove(user: User, edit db: State, edit tx: Tx, id: Text) {
  parent = access.parent(db, user)
  _ = parent.child(db, id)
  carpool.free_seats(
    edit db,
    Passenger { household_id: parent.household_id, child_id: id },
    [],
    tx.now,
  )
  plans.drop_for_child(edit db, parent, id, [])
  db.children.remove((parent.household_id, id))
  requests.drop_all_met(edit db, parent)
}

fn to_save(db: State, parent: Parent, details: Details) -> Child {
  Details { name, team_ids } = details
  if not team_ids.all(id => db.teams.has(id)) { fail calls.invalid("That team has been removed.") }
  if Set.of(team_ids).size < team_ids.size { fail calls.invalid("A team is listed twice.") }

  Child { team_ids, name: Private(parent.household_id, name) }
}
