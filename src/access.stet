// Who may see and do what. An export that takes `Staff` has already refused everyone else, so this
// has the decisions that depend on whose row it is.
import calls
import server/backend { Staff, User }
import server/private_rows
import ../share/names { Reason }
import ./roles { Role }
import ./state { Closure, State, Storefront }

pub fn is_staff(user: User) -> Bool { user.role >= Role.staff.rank() }

// Returns none unless the name is the user's own, or they're staff.
pub fn name_of(db: State, user: User, person_id: Str) -> Text? {
  claim if result is not none { person_id == user.id or user.role >= Role.staff.rank() }

  if person_id != user.id and not is_staff(user) { return none }
  stored = try db.names.get(person_id)
  Text(try stored.read(private_rows.read_as(person_id)))
}

// Only an export that has refused everyone else has a Staff to pass.
pub fn reason_of(_: Staff, closure: Closure) -> Reason {
  reader = private_rows.read_as(closure.reason.owner)
  closure.reason.read(reader) else panic("its owner can read it")
}

// The storefronts that the user keeps, with their ids.
pub fn own_storefronts(db: State, user: User) -> List<(Text, Storefront)> {
  db.storefronts.all_with_key(it => it.keeper, user.id).to_list()
}

pub fn storefront_to_edit(db: State, user: User, id: Str) -> Storefront {
  // The rules would hold if everyone were refused, so this says exactly who isn't.
  claim succeeds
    == (db.storefronts.row(id) is some(row)
      and (row.keeper_id == user.id or user.role >= Role.staff.rank()))

  saved = db.storefronts.get(id) else fail calls.not_found("That storefront has been removed.")
  if saved.keeper_id != user.id and not is_staff(user) {
    fail calls.forbidden("You can change only your own storefronts.")
  }

  saved
}
