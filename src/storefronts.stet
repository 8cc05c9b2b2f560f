// Staff place storefronts and say who keeps each. Shopkeepers keep their own up to date.
import calls { Edit, Seen }
import server/backend { Staff, Tx, User }
import ../share/kinds { Kind }
import ../share/names { Looks, Name, key_of }
import ./access
import ./blank_names
import ./junctions
import ./state { State }

// The part of a storefront that its shopkeeper may change.
pub data Front { name: Name, looks: Looks }

// ## For shopkeepers

pub data OwnStorefront { key id: Text, front: Front, kind: Kind, junction_name: Text }

export query mine(user: User, db: State) -> List<OwnStorefront> {
  access.own_storefronts(db, user).map(((id, saved)) => OwnStorefront {
    id,
    front: front_of(saved),
    kind: saved.kind,
    junction_name: junctions.find(db, saved.junction_id).name,
  })
}

export mutation update_front(user: User, edit db: State, id: Text, change: Edit<Front>) -> Front {
  saved = access.storefront_to_edit(db, user, id)
  front = change.over(front_of(saved))
  blank_names.check_name(front.name, saved.name)
  check_name_is_free(db, id, front.name)
  db.storefronts.put(id, state.Storefront { ..saved, name: front.name, looks: front.looks })
  front
}

fn front_of(saved: state.Storefront) -> Front { Front { name: saved.name, looks: saved.looks } }

fn check_name_is_free(db: State, id: Str, name: Str) {
  if db.storefronts.find(it => it.name, key_of(name)) is some((other_id, _)) and other_id != id {
    fail calls.invalid(
      "Another storefront has that name. Add what tells them apart, such as “East”.",
      field: "name",
    )
  }
}

// ## For staff

pub data StorefrontDetails {
  name: Name,
  looks: Looks,
  kind: Kind,
  junction_id: Text,
  keeper_id: Text?,
}

pub data Storefront { key id: Text, details: StorefrontDetails }

export query list(_: Staff, db: State) -> List<Storefront> {
  db.storefronts.all_by(it => it.name).map(row => shown(row.key(), row.value()))
}

export mutation add(_: Staff, edit db: State, edit tx: Tx, details: StorefrontDetails) -> Text {
  id = tx.new_id()
  save(edit db, id, details)
  id
}

export mutation update(
  staff: Staff,
  edit db: State,
  id: Text,
  change: Edit<StorefrontDetails>,
) -> StorefrontDetails {
  saved = access.storefront_to_edit(db, User.of_staff(staff), id)
  details = change.over(shown(id, saved).details)
  save(edit db, id, details)
  details
}

export mutation remove(_: Staff, edit db: State, seen: Seen<Storefront>) {
  id = seen.value.id
  saved = db.storefronts.get(id) else return
  seen.check_unchanged(shown(id, saved))
  db.storefronts.remove(id)
}

// Leaves this person's storefronts with no shopkeeper.
pub fn release_from(edit db: State, keeper_id: Str) {
  for id in db.storefronts.all_with_key(it => it.keeper, keeper_id).keys() {
    _ = db.storefronts.update(id, storefront => storefront.keeper_id = none)
  }
}

fn shown(id: Str, saved: state.Storefront) -> Storefront {
  state.Storefront { name, looks, kind, junction_id, keeper_id } = saved
  Storefront { id, details: StorefrontDetails { name, looks, kind, junction_id, keeper_id } }
}

fn save(edit db: State, id: Str, details: StorefrontDetails) {
  StorefrontDetails { name, looks, kind, junction_id, keeper_id } = details
  blank_names.check_name(name, db.storefronts.get(id)?.name)
  check_name_is_free(db, id, name)
  if not db.junctions.has(junction_id) {
    fail calls.invalid("That junction has been removed.", field: "junction_id")
  }

  if keeper_id is some(person_id) and not db.names.has(person_id) {
    fail calls.invalid("That person no longer has an account.", field: "keeper_id")
  }

  db.storefronts.put(id, state.Storefront { name, looks, kind, junction_id, keeper_id })
}
