// What the server saves, and the rules that every change has to follow.
import server/members
import server/private_rows { Private }
import server/saved_state
import server/store
import ../share/grid { Across, Down }
import ../share/names { Name, key_of }
import ./roles { Role }

pub type UserName = Text
  where not it.is_blank() and it.char_count() <= 100, "Enter a name of up to 100 characters."

// `time_zone` is a name such as Asia/Tokyo.
pub data Mall { name: Name = "Sign by Sign Underground", time_zone: Text? = none }

// A place where passages meet.
pub data Junction { name: Name, across: Across, down: Down }

pub data JunctionIndexes { name: store.Index<Text> }

pub JunctionIndexes is store.Indexes<Text, Junction> {
  fn add_keys(edit self, _id: Text, junction: Junction) { @name.add_unique(key_of(junction.name)) }
}

// Each table is keyed by id. The map is on show in the mall, so only people's names are private.
pub type State {
  pub mall: Mall = Mall {},
  pub names: store.Table<Text, Private<UserName>> = store.Table(),
  pub junctions: store.Table<Text, Junction, store.InMemory, JunctionIndexes> = store.Table(),
}

pub State is store.Tables

pub const database = saved_state.Database<State>.new()

// Users sign in with an email address that they've shown is theirs. Their session is in a cookie.
pub const store_options: saved_state.Options = saved_state.Options {
  members: members.Options {
    token_transport: :cookie,
    names: :confirmed_emails,
    top_role: Role.admin.rank(),  // So that an admin who leaves can be removed by another.
  },
}

pub State is saved_state.Stored {
  keeps_members = true
  keeps_jobs = true
  staff_role = Role.staff.rank()  // The lowest rank for an export that takes `Staff`.

  // This runs after every change, and nothing is saved if a rule is broken. Each `proved require`
  // has the prover show that no mutation can break its rule.
  fn rules(before: State, after: State, edit tx: saved_state.Tx) {
    State { mall, names, junctions } = after  // A new table won't compile until it's listed here.
    is_staff = tx.role >= Role.staff.rank()

    only_own_name = names.all_changes(before.names, (member_id, _, _) => member_id == tx.user_id)
    tx.guard_rule("only staff can set someone else's name", is_staff or only_own_name)

    kept_settings = tx.keeps_rule("only staff can change settings", is_staff or mall == before.mall)
    proved require kept_settings

    same_junctions = junctions.all_changes(before.junctions, (_, _, _) => false)
    kept_junctions = tx.keeps_rule("only staff can change junctions", is_staff or same_junctions)
    proved require kept_junctions
  }
}
