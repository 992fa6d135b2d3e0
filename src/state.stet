// What the server saves. Rows are held in memory, and each change is synced to a log on disk before
// the reply is sent. rules.stet has the rules that every change has to follow.
import unicode
import server/members
import server/saved_state
import server/store
import ./roles { Role }
import ./rules

// A form shows the message that follows each `where`.
pub type UserName = Text
  where not it.is_blank() and it.char_count() <= 100, "Enter a name of up to 100 characters."

pub type Name = Text
  where not it.is_blank() and it.char_count() <= 60, "Enter a name of up to 60 characters."

// ## Teams

pub type CoachIds = List<Text> where it.size <= 10, "A team can have up to 10 coaches."

pub data Team { name: Name, coach_ids: CoachIds = [] }

pub data TeamIndexes { name: store.Index<Text> }

pub TeamIndexes is store.Indexes<Text, Team> {
  fn add_keys(edit self, _id: Text, team: Team) { @name.add_unique(unicode.name_key(team.name)) }
}

// ## The tables

pub type State {
  // By user id. Show these to others, and not email addresses.
  pub names: store.Table<Text, UserName> = store.Table(),
  pub teams: store.Table<Text, Team, store.InMemory, TeamIndexes> = store.Table(),
}

pub State is store.Tables

pub const database = saved_state.Database<State>.new()

// Users sign in with an email address that they've shown is theirs. Their session is in a cookie.
pub const store_options: saved_state.Options = saved_state.Options {
  members: members.Options {
    token_transport: :cookie,
    names: :confirmed_emails,
    top_role: Role.admin.rank(),  // so that an admin who leaves can be removed by another
  },
}

pub State is saved_state.Stored {
  keeps_members = true
  keeps_jobs = true
  staff_role = Role.staff.rank()  // The lowest rank for an export that takes `Staff`.

  // This runs after every change, whichever mutation, job or sign-up made it. If a rule is broken,
  // nothing is saved.
  fn rules(before: State, after: State, edit tx: saved_state.Tx) {
    // A new table won't compile until it's listed here, as a reminder to give it a rule.
    State { names: _, teams: _ } = after

    rules.keep_club_rules(before, after, edit tx)
  }
}
