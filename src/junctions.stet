// Staff enter the places where passages meet.
import calls { Edit, Seen }
import server/backend { Staff, Tx }
import ../share/grid { Across, Down }
import ../share/names { Name, key_of }
import ./blank_names
import ./state { State }

pub data JunctionDetails { name: Name, across: Across, down: Down }
pub data Junction { key id: Text, details: JunctionDetails }

export query list(_: Staff, db: State) -> List<Junction> {
  rows = db.junctions.all_by(it => it.name)
  rows.map(row => Junction { id: row.key(), details: details_of(row.value()) })
}

export mutation add(_: Staff, edit db: State, edit tx: Tx, details: JunctionDetails) -> Text {
  id = tx.new_id()
  save(edit db, id, details)
  id
}

export mutation update(
  _: Staff,
  edit db: State,
  id: Text,
  change: Edit<JunctionDetails>,
) -> JunctionDetails {
  details = change.over(details_of(find(db, id)))
  save(edit db, id, details)
  details
}

export mutation remove(_: Staff, edit db: State, seen: Seen<Junction>) {
  id = seen.value.id
  junction = db.junctions.get(id) else return
  seen.check_unchanged(Junction { id, details: details_of(junction) })
  if db.passages.count_by(it => it.junction, id) > 0 {
    fail calls.invalid("Remove this junction's passages first.")
  }

  if db.storefronts.count_by(it => it.junction, id) > 0 {
    fail calls.invalid("Move or remove this junction's storefronts first.")
  }

  db.junctions.remove(id)
}

pub fn find(db: State, id: Str) -> state.Junction {
  db.junctions.get(id) else fail calls.not_found("That junction has been removed.")
}

fn details_of(junction: state.Junction) -> JunctionDetails {
  JunctionDetails { name: junction.name, across: junction.across, down: junction.down }
}

fn save(edit db: State, id: Str, details: JunctionDetails) {
  JunctionDetails { name, across, down } = details
  blank_names.check_name(name, db.junctions.get(id)?.name)
  if db.junctions.find(it => it.name, key_of(name)) is some((other_id, _)) and other_id != id {
    fail calls.invalid("Another junction has that name.", field: "name")
  }

  db.junctions.put(id, state.Junction { name, across, down })
}
