// Staff plan closures of passages, for holidays and works.
import calls { Edit, Seen }
import server/backend { Now, Staff, Tx }
import server/private_rows { Private }
import ../share/names { Reason }
import ./access
import ./mall
import ./mall_clock { MallClock }
import ./state { DateAndMinute, PassageIds, State }

pub data ClosureDetails {
  passage_ids: PassageIds,
  starts: DateAndMinute,
  ends: DateAndMinute,
  reason: Reason,
}

pub data Closure { key id: Text, details: ClosureDetails }

// Those that haven't ended, with the earliest start first.
export query list(staff: Staff, db: State, now: Now) -> List<Closure> {
  clock = mall.clock(db, now)
  rows = db.closures.all().to_list().filter(((_, it)) => clock.span(it.starts, it.ends).until > now)
  listed = rows.map(((id, saved)) => shown(staff, id, saved))
  listed.sorted_by(it => (it.details.starts.date, it.details.starts.time))
}

export mutation add(_: Staff, edit db: State, edit tx: Tx, details: ClosureDetails) -> Text {
  clock = mall.clock(db, tx.now)
  forget_old(edit db, clock)
  id = tx.new_id()
  db.closures.insert(id, checked(db, details, clock))
  id
}

export mutation update(
  staff: Staff,
  edit db: State,
  now: Now,
  id: Text,
  change: Edit<ClosureDetails>,
) -> ClosureDetails {
  saved = db.closures.get(id) else fail calls.not_found("That closure has been canceled.")
  details = change.over(shown(staff, id, saved).details)
  db.closures.put(id, checked(db, details, mall.clock(db, now)))
  details
}

export mutation cancel(staff: Staff, edit db: State, seen: Seen<Closure>) {
  id = seen.value.id
  saved = db.closures.get(id) else return
  seen.check_unchanged(shown(staff, id, saved))
  db.closures.remove(id)
}

// Takes this passage out of its closures, and removes any that's left with none.
pub fn release(edit db: State, passage_id: Str) {
  for (id, closure) in db.closures.all().to_list() {
    if not closure.passage_ids.has(passage_id) { continue }
    if PassageIds.of(closure.passage_ids.filter(it => it != passage_id)) is some(passage_ids) {
      db.closures.put(id, state.Closure { ..closure, passage_ids })
    } else {
      db.closures.remove(id)
    }
  }
}

// No two zones are this far apart, so a change of zone can't bring back one that ended so long ago.
const forget_after = 48h

// Each route is planned against every saved closure, so they mustn't pile up.
fn forget_old(edit db: State, clock: MallClock) {
  for (id, closure) in db.closures.all().to_list() {
    if clock.span(closure.starts, closure.ends).until + forget_after < clock.now {
      db.closures.remove(id)
    }
  }
}

fn shown(staff: Staff, id: Str, saved: state.Closure) -> Closure {
  state.Closure { passage_ids, starts, ends, .. } = saved
  reason = access.reason_of(staff, saved)
  Closure { id, details: ClosureDetails { passage_ids, starts, ends, reason } }
}

// Returns the row to save, or says what's wrong with the details.
fn checked(db: State, details: ClosureDetails, clock: MallClock) -> state.Closure {
  ClosureDetails { passage_ids, starts, ends, reason } = details
  if not passage_ids.all(id => db.passages.has(id)) {
    fail calls.invalid("One of those passages has been removed.", field: "passage_ids")
  }

  if Set.of(passage_ids).size < passage_ids.size {
    fail calls.invalid("Choose each passage once.", field: "passage_ids")
  }

  if db.mall.time_zone is none {
    fail calls.invalid("Choose the mall's time zone in Settings first.", field: "starts")
  }

  // This goes by how they read, so that it stays true if the zone is changed.
  if (ends.date, ends.time) <= (starts.date, starts.time) {
    fail calls.invalid("It has to end after it starts.", field: "ends")
  }

  if clock.span(starts, ends).until <= clock.now {
    fail calls.invalid("That time has passed in the mall.", field: "ends")
  }

  state.Closure { passage_ids, starts, ends, reason: Private("staff", reason) }
}
