// What the server saves, and the rules that every change has to follow.
import zone { LocalTime }
import server/members
import server/private_rows { Private }
import server/saved_state
import server/store
import ../share/grid { Across, Down }
import ../share/hours { Hours, Week }
import ../share/kinds { Kind }
import ../share/names { Looks, Name, Reason, Sign, key_of, shows_something }
import ./roles { Role }

pub type UserName = Text
  where not it.is_blank() and it.char_count() <= 100, "Enter a name of up to 100 characters."

// `time_zone` is a name such as Asia/Tokyo.
pub data Mall { name: Name = "Sign by Sign Underground", time_zone: Text? = none }

// A place where passages meet.
pub data Junction { name: Name, across: Across, down: Down }

pub data JunctionIndexes { name: store.Index<Text> }

pub JunctionIndexes is store.Indexes<Text, Junction> {
  fn add_keys(edit self, _id: Text, junction: Junction) { @name.add_unique(key_of(junction.name)) }
}

pub type Minutes = Int where 1 <= it <= 60, "Enter a whole number of minutes, from 1 to 60."

// `sign` is the one that someone at this junction sees over the passage.
pub data End { junction_id: Text, sign: Sign }

pub data Passage {
  first: End,
  second: End,
  minutes: Minutes,
  has_stairs: Bool,
  hours: Week,
  is_shut: Bool = false,  // Staff have closed it until further notice.
  revision: Int = 0,
} where first.junction_id != second.junction_id

pub Passage is store.Row {
  version = 2

  fn upgrade(take old: PassageV1) -> Passage {
    PassageV1 { first, second, minutes, has_stairs, hours, is_shut, revision } = take old
    week: Week = if hours is some(daily) { :every_day(daily) } else { :always_open }
    Passage { first, second, minutes, has_stairs, hours: week, is_shut, revision }
  }
}

// A passage as it was saved when its hours were the same every day, or none if it never closed.
data PassageV1 {
  first: End,
  second: End,
  minutes: Minutes,
  has_stairs: Bool,
  hours: Hours?,
  is_shut: Bool = false,
  revision: Int = 0,
} where first.junction_id != second.junction_id

pub PassageV1 is store.Row

pub data PassageIndexes { junction: store.Index<Text>, sign: store.Index<(Text, Text)> }

pub PassageIndexes is store.Indexes<Text, Passage> {
  fn add_keys(edit self, _id: Text, passage: Passage) {
    Passage { first, second, .. } = passage
    @junction.add(first.junction_id)
    @junction.add(second.junction_id)
    @sign.add_unique((first.junction_id, key_of(first.sign)))
    @sign.add_unique((second.junction_id, key_of(second.sign)))
  }
}

pub type PassageIds = List<Text> where not it.is_empty(), "Choose at least one passage."

// What the mall's clocks show, so it reads the same if their zone is changed.
pub type DateAndMinute = LocalTime
  where it.time.second == 0 and it.time.ms == 0, "Enter a date and a time, to the minute."

// Its passages are closed from its start until its end, whatever their hours.
pub data Closure {
  passage_ids: PassageIds,
  starts: DateAndMinute,
  ends: DateAndMinute,
  reason: Private<Reason>,
}

pub data Storefront { name: Name, looks: Looks, kind: Kind, junction_id: Text, keeper_id: Text? }

pub data StorefrontIndexes {
  name: store.Index<Text>,
  junction: store.Index<Text>,
  keeper: store.Index<Text>,
}

pub StorefrontIndexes is store.Indexes<Text, Storefront> {
  fn add_keys(edit self, _id: Text, storefront: Storefront) {
    @name.add_unique(key_of(storefront.name))
    @junction.add(storefront.junction_id)
    if storefront.keeper_id is some(keeper_id) { @keeper.add(keeper_id) }
  }
}

// Each table is keyed by id. The map is on show in the mall, so only people's names and the reasons
// for closures are private.
pub type State {
  pub mall: Mall = Mall {},
  pub names: store.Table<Text, Private<UserName>> = store.Table(),
  pub junctions: store.Table<Text, Junction, store.InMemory, JunctionIndexes> = store.Table(),
  pub passages: store.Table<Text, Passage, store.InMemory, PassageIndexes> = store.Table(),
  pub storefronts: store.Table<Text, Storefront, store.InMemory, StorefrontIndexes> = store.Table(),
  pub closures: store.Table<Text, Closure> = store.Table(),
}

pub State is store.Tables

pub const database = saved_state.Database<State>.new()

// Users sign in with an email address that they've shown is theirs. Their session is in a cookie.
pub const store_options: saved_state.Options = saved_state.Options {
  members: members.Options {
    token_transport: :cookie,
    names: :confirmed_emails,
    top_role: Role.admin.rank(),  // So that an admin who leaves can be removed by another.
  },
}

pub State is saved_state.Stored {
  keeps_members = true
  keeps_jobs = true
  staff_role = Role.staff.rank()  // The lowest rank for an export that takes `Staff`.

  // This runs after every change, and nothing is saved if a rule is broken. Each `proved require`
  // has the prover show that no mutation can break its rule.
  fn rules(before: State, after: State, edit tx: saved_state.Tx) {
    // A new table won't compile until it's listed here.
    State { mall, names, junctions, passages, storefronts, closures } = after
    is_staff = tx.role >= Role.staff.rank()

    only_own_name = names.all_changes(before.names, (member_id, _, _) => member_id == tx.user_id)
    tx.guard_rule("only staff can set someone else's name", is_staff or only_own_name)

    kept_settings = tx.keeps_rule("only staff can change settings", is_staff or mall == before.mall)
    proved require kept_settings

    same_junctions = junctions.all_changes(before.junctions, (_, _, _) => false)
    kept_junctions = tx.keeps_rule("only staff can change junctions", is_staff or same_junctions)
    proved require kept_junctions

    same_passages = passages.all_changes(before.passages, (_, _, _) => false)
    kept_passages = tx.keeps_rule("only staff can change passages", is_staff or same_passages)
    proved require kept_passages

    same_closures = closures.all_changes(before.closures, (_, _, _) => false)
    kept_closures = tx.keeps_rule("only staff can change closures", is_staff or same_closures)
    proved require kept_closures

    only_own_fronts = storefronts.all_changes(before.storefronts, (_, old_row, new_row) => {
      (some(earlier), some(later)) = (old_row, new_row) else return false
      earlier.keeper_id == tx.user_id
        and later == Storefront { ..earlier, name: later.name, looks: later.looks }
    })

    kept_fronts = tx.keeps_rule(
      "shopkeepers can change only the name and looks of their own storefronts",
      is_staff or only_own_fronts,
    )
    proved require kept_fronts

    // This isn't an invariant, since a map that was saved with such a name still has to open.
    new_names_show = (mall.name == before.mall.name or shows_something(mall.name))
      and junctions.all_new_values(before.junctions, it => it.name, it => shows_something(it))
      and storefronts.all_new_values(before.storefronts, it => it.name, it => shows_something(it))
      and passages.all_new_values(before.passages, it => it.first.sign, it => shows_something(it))
      and passages.all_new_values(before.passages, it => it.second.sign, it => shows_something(it))
    kept_names = tx.keeps_rule("a new name or sign shows something", new_names_show)
    proved require kept_names
  }

  // These are also tested on all the rows that a new release starts with.
  fn invariants(before: State, after: State, edit checks: saved_state.Checks) {
    State { junctions, passages, storefronts, closures, .. } = after

    ends_exist = passages.all_new_values(
      before.passages,
      passage => (passage.first.junction_id, passage.second.junction_id),
      ((first_id, second_id)) => junctions.has(first_id) and junctions.has(second_id),
    )
    kept_ends = checks.keeps_rule("a passage's junctions exist", ends_exist)
    proved require kept_ends

    places_exist = storefronts.all_new_values(
      before.storefronts,
      storefront => storefront.junction_id,
      id => junctions.has(id),
    )
    kept_places = checks.keeps_rule("a storefront's junction exists", places_exist)
    proved require kept_places

    only_unused = junctions.all_changes(before.junctions, (id, _, _) => {
      junctions.has(id)
        or (passages.count_by(it => it.junction, id) == 0
          and storefronts.count_by(it => it.junction, id) == 0)
    })

    kept_used = checks.keeps_rule("a junction that's in use isn't removed", only_unused)
    proved require kept_used

    passages_exist = closures.all_new_values(
      before.closures,
      closure => closure.passage_ids,
      ids => ids.all(id => passages.has(id)),
    )
    checks.guard_rule("a closure's passages exist", passages_exist)

    none_left_behind = passages.all_changes(before.passages, (id, _, _) => {
      passages.has(id) or not closures.all().values().any(it => it.passage_ids.has(id))
    })

    checks.guard_rule("a passage that's removed is taken out of its closures", none_left_behind)
  }
}
