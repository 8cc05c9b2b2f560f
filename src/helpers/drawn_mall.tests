// A small mall for generated tests. The slow models read it as it was drawn, and the program reads
// it as it's saved.
import time { Date, TimeOfDay }
import zone { LocalTime }
import server/private_rows { Private }
import ../../share/hours { Day, Days, Hours, Week, clock }
import ../../share/kinds { Kind }
import ../mall_clock { utc }
import ../state { Closure, DateAndMinute, End, Minutes, Passage, PassageIds, State }

// ## As it's drawn

pub type Spot = Int where 0 <= it <= 4
pub type Short = Int where 1 <= it <= 6

// Times are in minutes after 23:50 on a Monday, so that they fall on both sides of midnight.
pub type Soon = Int where 0 <= it <= 30
pub type DaysOn = Int where 0 <= it <= 8

pub const whole_day = 24 * 60

pub type DrawnDay = usual | closed | all_day | between(Soon, Soon)

pub data Drawn {
  ends: (Spot, Spot),
  minutes: Short,
  has_stairs: Bool,
  is_shut: Bool,
  open: (Soon, Soon)?,
  days: [DrawnDay; 7]? = none,
  closure: (Soon, Soon)? = none,
  long_closure: [(DaysOn, Soon); 2]? = none,
}

fn Drawn.day(self, weekday: Int) -> DrawnDay {
  if @days is some(days) and days[weekday] is not :usual { return days[weekday] }
  if @open is some((opens, closes)) { :between(opens, closes) } else { :all_day }
}

// The minutes at which each of its closures starts and ends.
fn Drawn.closures(self) -> List<(Int, Int)> {
  var found = List<(Int, Int)>()
  if @closure is some((starts, ends)) { found.push((starts, ends)) }
  if @long_closure is some([starts, ends]) {
    found.push((starts.0 * whole_day + starts.1, ends.0 * whole_day + ends.1))
  }

  found.filter(((starts, ends)) => starts < ends)
}

// Whether the hours of that day include this minute. Monday is day 0.
fn Drawn.is_in_hours_of(self, date: Int, minute: Int) -> Bool {
  since_midnight = minute - 10 + (1 - date) * whole_day
  :between(opens, closes) = @day(date.floor_mod(7))
    else return @day(date.floor_mod(7)) is :all_day and 0 <= since_midnight < whole_day
  0 <= since_midnight - (opens - 10).floor_mod(whole_day) < (closes - opens).floor_mod(whole_day)
}

pub fn is_open_throughout(drawn: Drawn, first_minute: Int, last_minute: Int) -> Bool {
  for minute in first_minute..=last_minute {
    today = (minute - 10).floor_div(whole_day) + 1
    if not (drawn.is_in_hours_of(today, minute) or drawn.is_in_hours_of(today - 1, minute)) {
      return false
    }
  }

  not drawn.closures().any(((starts, ends)) => starts <= last_minute and ends > first_minute)
}

// ## As it's saved

// Each junction has one storefront, with the same id.
pub fn drawn_mall(drawn: [Drawn], exits: [Spot], station: Spot? = none) -> State {
  var db = saved_passages(drawn, utc("2027-03-01T23:50"))
  db.mall.time_zone = "Asia/Tokyo"
  for spot in 0..=4 {
    id = "{spot}"
    db.junctions.insert(id, state.Junction { name: "Junction {id}", across: 0, down: 0 })
    kind: Kind = if exits.any(it => it == spot) {
      :exit
    } else if station == spot {
      :station
    } else {
      :shop
    }

    storefront = state.Storefront { name: id, looks: "", kind, junction_id: id, keeper_id: none }
    db.storefronts.insert(id, storefront)
  }

  db
}

// The drawn minutes count from 23:50 by the mall's clocks, which are nine hours ahead of UTC.
pub fn moment_at(minute: Int) -> Moment { utc("2027-03-01T14:50") + 1m * minute }
pub fn shown_at(minute: Int) -> TimeOfDay { clock("23:50").plus(1m * minute) }
pub fn date_at(minute: Int) -> Date { time.date(utc("2027-03-01T23:50") + 1m * minute) }

fn wall_at(moment: Moment) -> DateAndMinute {
  wall = LocalTime { date: time.date(moment), time: time.time_of_day(moment) }
  DateAndMinute.of(wall) else panic("it's a whole minute")
}

fn Drawn.saved_day(self, weekday: Int, base: Moment) -> Day {
  match @day(weekday) {
    :between(opens, closes) => :open(Hours {
      opens: time.time_of_day(base + 1m * opens),
      closes: time.time_of_day(base + 1m * closes),
    })
    :closed => :closed
    else => :all_day
  }
}

fn Drawn.week(self, base: Moment) -> Week {
  if @days is none {
    return if @saved_day(0, base) is :open(daily) { :every_day(daily) } else { :always_open }
  }

  :by_day(Days {
    monday: @saved_day(0, base),
    tuesday: @saved_day(1, base),
    wednesday: @saved_day(2, base),
    thursday: @saved_day(3, base),
    friday: @saved_day(4, base),
    saturday: @saved_day(5, base),
    sunday: @saved_day(6, base),
  })
}

// Just the passages and their closures. `base` is what the mall's clocks show at minute 0.
pub fn saved_passages(mall: [Drawn], base: Moment) -> State {
  var db = State {}
  for drawn in mall {
    (first, second) = drawn.ends
    if first == second { continue }
    id = join(edit db, "{first}", "{second}", drawn.minutes, hours: drawn.week(base))
    for (starts, ends) in drawn.closures() {
      close(edit db, [id], wall_at(base + 1m * starts), wall_at(base + 1m * ends))
    }

    _ = db.passages.update(id, passage => {
      passage.has_stairs = drawn.has_stairs
      passage.is_shut = drawn.is_shut
    })
  }

  db
}

// ## Rows, which other tests add by hand too

pub fn join(
  edit db: State,
  first: Str,
  second: Str,
  minutes: Minutes,
  hours: Week = :always_open,
) -> Text {
  id = "{db.passages.size()}"
  passage = Passage {
    first: End { junction_id: first, sign: "{id} from {first}" },
    second: End { junction_id: second, sign: "{id} from {second}" },
    minutes,
    has_stairs: false,
    hours,
  }

  db.passages.insert(id, passage)
  id
}

pub fn close(edit db: State, passage_ids: PassageIds, starts: DateAndMinute, ends: DateAndMinute) {
  closure = Closure { passage_ids, starts, ends, reason: Private("staff", "Works") }
  db.closures.insert("{db.closures.size()}", closure)
}
