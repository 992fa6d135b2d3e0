// A household: its parents, how many of them drive, and its children.
import calls { Edit }
import server/backend { Tx, User }
import server/private_rows { Private }
import ./access { Parent }
import ./account
import ./carpool
import ./checks { check_offers_have_drivers }
import ./children { ShownChild }
import ./notices/endings
import ./requests
import ./rows { DriverCount, Household, Name, Phone }
import ./state { State }

// What a parent fills in.
pub data Details { name: Name, drivers: DriverCount = 1, phone: Phone = "" }

pub data ShownParent { key id: Text, name: Text, is_me: Bool }

pub data ShownHousehold {
  id: Text,
  details: Details,
  parents: List<ShownParent>,
  children: List<ShownChild>,
}

fn details_of(db: State, parent: Parent) -> Details {
  household = parent.household(db)
  Details { name: household.name, drivers: household.drivers, phone: parent.open(household.phone) }
}

fn to_save(id: Str, details: Details) -> Household {
  Household { name: details.name, drivers: details.drivers, phone: Private(id, details.phone) }
}

// It's none for a member who has no household yet.
export query mine(user: User, db: State) -> ShownHousehold? {
  parent = try access.as_parent(db, access.member(user))
  parents = db.parents_of(parent.household_id)
    .map(id => ShownParent { id, name: account.name_of(db, id), is_me: id == parent.id })

  ShownHousehold {
    id: parent.household_id,
    details: details_of(db, parent),
    parents,
    children: children.shown(db, parent),
  }
}

export mutation start(user: User, edit db: State, edit tx: Tx, details: Details) {
  member = access.member(user)
  if db.parents.has(member.id) { fail calls.invalid("You already have a household.") }
  id = tx.new_id()
  db.households.insert(id, to_save(id, details))
  db.parents.insert(member.id, id)
}

export mutation change(user: User, edit db: State, edit tx: Tx, details: Edit<Details>) -> Details {
  parent = access.parent(db, user)
  saved = details_of(db, parent)
  typed = details.over(saved)
  db.households.put(parent.household_id, to_save(parent.household_id, typed))
  if typed.drivers < saved.drivers {
    check_offers_have_drivers(db, parent, tx.now, field: "drivers")
  }

  typed
}

export mutation delete(user: User, edit db: State, edit tx: Tx) {
  parent = access.parent(db, user)
  id = parent.household_id
  if db.parents_of(id).size > 1 {
    fail calls.invalid("Another parent is still in this household.")
  }

  carpool.remove_cars_of(edit db, id, :withdrawn, tx.now)
  carpool.free_all_seats(edit db, id, tx.now)
  _ = db.plans.remove_range(:under(id))
  _ = db.children.remove_range(:under(id))
  requests.drop_all(edit db, parent)
  endings.after_deleting_household(edit db, id)
  _ = db.driver_days.remove_range(:under(id))
  db.invitations.remove(id)
  db.feeds.remove(parent.id)
  db.parents.remove(parent.id)
  db.households.remove(id)
}
