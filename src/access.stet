// Who may see and do what. An export that takes `Staff` has already refused everyone else, so this
// has the decisions that depend on whose row it is.
import server/backend { User }
import server/private_rows
import ./roles { Role }
import ./state { State }

pub fn is_staff(user: User) -> Bool { user.role >= Role.staff.rank() }

// Returns none unless the name is the user's own, or they're staff.
pub fn name_of(db: State, user: User, person_id: Str) -> Text? {
  claim if result is not none { person_id == user.id or user.role >= Role.staff.rank() }

  if person_id != user.id and not is_staff(user) { return none }
  stored = try db.names.get(person_id)
  Text(try stored.read(private_rows.read_as(person_id)))
}
