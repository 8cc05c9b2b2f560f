// Staff enter the passages between junctions, and shut one that can't be used.
import calls { Edit, Seen }
import server/backend { Now, Staff, Tx }
import ../share/hours { Hours, Week }
import ../share/names { Sign, key_of }
import ../share/time_text { weekday_names }
import ./blank_names
import ./calendar { Calendar }
import ./closures
import ./mall
import ./state { Minutes, State }

// `sign` is the one that someone at this junction sees over the passage.
pub data EndDetails { junction_id: Text, sign: Sign }

pub data PassageDetails {
  first: EndDetails,
  second: EndDetails,
  minutes: Minutes,
  has_stairs: Bool,
  hours: Week,
}

pub data Passage { key id: Text, details: PassageDetails, is_shut: Bool, revision: Int }

export query list(_: Staff, db: State) -> List<Passage> {
  db.passages.all().map(row => shown(row.key(), row.value()))
}

// Why the mall's calendar has a passage closed.
pub type Closed = under_closure | outside_hours

// The passages that the calendar has closed at the moment, by id.
export query closed_now(_: Staff, db: State, now: Now) -> Map<Text, Closed> {
  clock = mall.clock(db, now)
  planned = Calendar(db, clock)
  var closed = Map<Text, Closed>()
  for row in db.passages.all() {
    if planned.has_closure(row.key(), clock.now) {
      closed[row.key()] = :under_closure
    } else if clock.closing(row.value().hours) == clock.now {
      closed[row.key()] = :outside_hours
    }
  }

  closed
}

export mutation add(_: Staff, edit db: State, edit tx: Tx, details: PassageDetails) -> Text {
  id = tx.new_id()
  db.passages.insert(id, checked(db, id, details))
  id
}

export mutation update(
  _: Staff,
  edit db: State,
  id: Text,
  change: Edit<PassageDetails>,
) -> PassageDetails {
  saved = find(db, id)
  details = change.over(shown(id, saved).details)
  var edited = checked(db, id, details)
  edited.is_shut = saved.is_shut
  edited.revision = saved.revision + 1
  db.passages.put(id, edited)
  details
}

// The revision in `seen` stops a late Reopen from undoing a colleague's newer Shut.
export mutation set_shut(_: Staff, edit db: State, seen: Seen<Passage>, is_shut: Bool) {
  id = seen.value.id
  saved = find(db, id)
  seen.check_unchanged(shown(id, saved))
  db.passages.put(id, state.Passage { ..saved, is_shut, revision: saved.revision + 1 })
}

export mutation remove(_: Staff, edit db: State, seen: Seen<Passage>) {
  id = seen.value.id
  saved = db.passages.get(id) else return
  seen.check_unchanged(shown(id, saved))
  closures.release(edit db, id)
  db.passages.remove(id)
}

fn find(db: State, id: Str) -> state.Passage {
  db.passages.get(id) else fail calls.not_found("That passage has been removed.")
}

fn shown(id: Str, saved: state.Passage) -> Passage {
  details = PassageDetails {
    first: EndDetails { junction_id: saved.first.junction_id, sign: saved.first.sign },
    second: EndDetails { junction_id: saved.second.junction_id, sign: saved.second.sign },
    minutes: saved.minutes,
    has_stairs: saved.has_stairs,
    hours: saved.hours,
  }

  Passage { id, details, is_shut: saved.is_shut, revision: saved.revision }
}

// Returns the row to save for the passage with this id, or says what's wrong with the details.
fn checked(db: State, id: Str, details: PassageDetails) -> state.Passage {
  saved = db.passages.get(id)
  blank_names.check_sign(details.first.sign, saved?.first.sign, "first.sign")
  blank_names.check_sign(details.second.sign, saved?.second.sign, "second.sign")

  first = checked_end(db, id, details.first, "first")
  second = checked_end(db, id, details.second, "second")
  if first.junction_id == second.junction_id {
    fail calls.invalid("Choose two different junctions.", field: "second.junction_id")
  }

  check_week(db, details.hours)

  PassageDetails { minutes, has_stairs, .. } = details
  state.Passage { first, second, minutes, has_stairs, hours: details.hours }
}

fn checked_end(db: State, passage_id: Str, end: EndDetails, field: Str) -> state.End {
  if not db.junctions.has(end.junction_id) {
    fail calls.invalid("That junction has been removed.", field: "{field}.junction_id")
  }

  same_sign = db.passages.find(it => it.sign, (end.junction_id, key_of(end.sign)))
  if same_sign is some((other_id, _)) and other_id != passage_id {
    fail calls.invalid(
      "Another passage from that junction has this sign. Add what tells them apart.",
      field: "{field}.sign",
    )
  }

  state.End { junction_id: end.junction_id, sign: end.sign }
}

fn check_week(db: State, week: Week) {
  if week is not :always_open and db.mall.time_zone is none {
    fail calls.invalid("Choose the mall's time zone in Settings first.", field: "hours")
  }

  match week {
    :always_open => {}
    :every_day(open) => check_hours(open, "hours.every_day")
    :by_day(days) => {
      if days.in_order().all(day => day is :closed) {
        fail calls.invalid("Open it on at least one day, or shut it instead.", field: "hours")
      }

      for i, day in days.in_order() {
        if day is :open(open) {
          check_hours(open, "hours.by_day.{weekday_names[i].lower_ascii()}.open")
        }
      }
    }
  }
}

fn check_hours(open: Hours, field: Str) {
  if open.opens == open.closes {
    fail calls.invalid("It can't open and close at the same time.", field: "{field}.closes")
  }
}
