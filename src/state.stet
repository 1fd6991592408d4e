// What the server saves, and the rules that it follows. Rows are held in memory, and each change is
// synced to a log on disk before the reply is sent.
import email { Email }
import unicode
import server/members
import server/private_rows { Private }
import server/saved_state
import server/store
import ./roles { Role }

// A form shows the message that follows each `where`.
pub type Name = Text
  where not it.is_blank() and it.char_count() <= 100, "Enter a name of up to 100 characters."

pub type Line = Text where it.char_count() <= 100, "Keep this to 100 characters."
pub type Note = Text where it.char_count() <= 1_000, "Keep this to 1,000 characters."

// An allowance of 0 closes an area to loud work.
pub type Allowance = Int where 0 <= it <= 1_000_000, "Enter a whole number from 0 to 1,000,000."

pub data Area { name: Name, allowance: Allowance }

pub data AreaIndexes { name: store.Index<Text> }

pub AreaIndexes is store.Indexes<Text, Area> {
  fn add_keys(edit self, _id: Text, area: Area) { @name.add_unique(unicode.name_key(area.name)) }
}

pub data Operator { name: Name, contact: Line, phone: Line, email: Email?, notes: Note }

pub type State {
  // By user id. Show these to others, and not email addresses.
  pub names: store.Table<Text, Name> = store.Table(),
  pub areas: store.Table<Text, Area, store.InMemory, AreaIndexes> = store.Table(),  // by id

  // By id. These have people's phone numbers and addresses, so only access.stet can open them.
  pub operators: store.Table<Text, Private<Operator>> = store.Table(),
}

pub State is store.Tables

pub const database = saved_state.Database<State>.new()

// Users sign in with an email address that they've shown is theirs. Their session is in a cookie.
pub const store_options: saved_state.Options = saved_state.Options {
  members: members.Options {
    token_transport: :cookie,
    names: :confirmed_emails,
    // So that an admin who leaves can be removed by another.
    top_role: Role.admin.rank(),
  },
}

pub State is saved_state.Stored {
  keeps_members = true
  keeps_jobs = true
  staff_role = Role.coordinator.rank()  // The lowest rank for an export that takes `Staff`.

  // This runs after every change, whichever mutation, job or sign-up made it. If a rule is broken,
  // nothing is saved. state.tests breaks each one on purpose.
  fn rules(before: State, after: State, edit tx: saved_state.Tx) {
    State { names, areas, operators: _ } = after

    only_own_name = names.all_changes(before.names, (member_id, _, _) => member_id == tx.user_id)
    tx.guard_rule(
      "only a coordinator can set someone else's name",
      only_own_name or tx.role >= Role.coordinator.rank(),
    )

    areas_are_kept =
      areas.all_changes(before.areas, (_, _, _) => tx.role >= Role.coordinator.rank())
    kept_areas = tx.keeps_rule("only a coordinator sets the areas and allowances", areas_are_kept)
    proved require kept_areas
  }
}
