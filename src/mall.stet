// The mall as a whole: its name, its time zone, and starting its map again.
import calls { Edit }
import time { TimeOfDay }
import tzdata
import server/backend { Now, Staff }
import ../share/names { Name, key_of }
import ./blank_names
import ./mall_clock { MallClock }
import ./right_directions { is_door }
import ./roles
import ./state { State }

pub data Settings { name: Name, time_zone: Text? }

export query name(db: State) -> Text by anyone { db.mall.name }

// What the mall's clocks show, to the minute.
export query time_now(db: State, now: Now) -> TimeOfDay by anyone {
  TimeOfDay { ..clock(db, now).time_at(now), second: 0, ms: 0 }
}

export query settings(_: Staff, db: State) -> Settings { settings_of(db) }

export query time_zones(_: Staff, _db: State) -> List<Text> { tzdata.names() }

export mutation update(_: Staff, edit db: State, change: Edit<Settings>) -> Settings {
  chosen = change.over(settings_of(db))
  blank_names.check_name(chosen.name, db.mall.name)
  db.mall = state.Mall { name: chosen.name, time_zone: known_zone(chosen.time_zone else "") }
  chosen
}

// For an admin who has finished with the sample. Typing the mall's name shows that they mean it.
export mutation empty_map(staff: Staff, edit db: State, mall_name: Text) {
  roles.check_at_least(staff.role, :admin)
  if key_of(mall_name) != key_of(db.mall.name) {
    fail calls.invalid("That isn't the mall's name.", field: "mall_name")
  }

  db.closures.clear()
  db.storefronts.clear()
  db.passages.clear()
  db.junctions.clear()
}

pub fn clock(db: State, now: Moment) -> MallClock { MallClock(db.mall.time_zone, now) }

// The junctions that have an exit or a station.
pub fn doors(db: State) -> List<Text> {
  claim every junction_id: Text { result.has(junction_id) == is_door(db, junction_id) }
  claim result.is_empty() or is_door(db, result[0])

  db.storefronts.all().values().filter(it => it.kind.leads_out()).map(it => it.junction_id)
}

pub fn known_zone(zone_name: Str) -> Text {
  if tzdata.load(zone_name) is none {
    fail calls.invalid("Choose a time zone from the list.", field: "time_zone")
  }

  zone_name
}

fn settings_of(db: State) -> Settings {
  Settings { name: db.mall.name, time_zone: db.mall.time_zone }
}
