// How a second parent joins a household, and how one leaves. An invitation is a link, since parents
// would rather send one in a chat than type each other's addresses.
import calls
import server/backend { Now, Tx, User }
import ./access
import ./account
import ./carpool
import ./rows { Invitation }
import ./state { State }

const invitation_lifetime = 24h * 7

// What someone is told before they accept.
pub data Preview { household_name: Text, inviter_name: Text }

// The code of the household's open invitation, if it has one.
export query invitation_code(user: User, now: Now, db: State) -> Text? {
  parent = try access.as_parent(db, access.member(user))
  invitation = try db.invitations.get(parent.household_id)
  if now < invitation.expires { invitation.code } else { none }
}

// This replaces any earlier invitation.
export mutation invite(user: User, edit db: State, edit tx: Tx) {
  parent = access.parent(db, user)
  invitation = Invitation {
    code: tx.new_id(),
    inviter_id: parent.id,
    expires: tx.now + invitation_lifetime,
  }

  db.invitations.put(parent.household_id, invitation)
}

export mutation withdraw_invitation(user: User, edit db: State) {
  db.invitations.remove(access.parent(db, user).household_id)
}

export query preview(user: User, now: Now, db: State, code: Text) -> Preview? {
  (household_id, invitation) = try access.invitation(db, access.member(user), code, now)
  Preview {
    household_name: db.household_name(household_id),
    inviter_name: account.name_of(db, invitation.inviter_id),
  }
}

export mutation accept(user: User, edit db: State, edit tx: Tx, code: Text) {
  // The user joins the household whose open invitation has this very code.
  claim if succeeds {
    db.parents.row(user.id) is some(household_id)
      and (old db).invitations.row(household_id) is some(used)
      and used.code == code
      and old tx.now < used.expires
  }

  member = access.member(user)
  (household_id, _) = access.invitation(db, member, code, tx.now)
    else fail calls.not_found("That invitation no longer works. Ask for a new one.")
  if db.parents.has(member.id) {
    fail calls.invalid("You already have a household. To join this one, leave yours first.")
  }

  db.parents.insert(member.id, household_id)
  db.invitations.remove(household_id)
}

// Removes a parent, who may be the caller. The last one has to delete the household instead.
export mutation remove(user: User, edit db: State, edit tx: Tx, parent_id: Text) {
  household_id = access.parent(db, user).household_id
  if db.parents.get(parent_id) != household_id {
    fail calls.not_found("They aren't in your household.")
  }

  if db.parents_of(household_id).size == 1 { fail calls.invalid("You're the only parent left.") }
  db.parents.remove(parent_id)
  db.feeds.remove(parent_id)
  carpool.withdraw_if_unattended(edit db, tx, household_id)

  // They may have seen the link, and mustn't be able to come back by it.
  db.invitations.remove(household_id)
}
