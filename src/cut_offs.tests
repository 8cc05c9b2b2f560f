// Each answer was worked out by hand from sample.stet.
import time
import server/scenarios { TestClient, anonymous }
import ../share/hours { daily, day, week_of }
import ./account { joined }
import ./helpers/as_staff { plan, set_week, set_zone, shut }
import ./helpers/drawn_mall {
  Drawn, Soon, Spot, drawn_mall, is_open_throughout, moment_at, whole_day,
}
import ./helpers/sample_mall { gallery, garden, lift, open_sample, passage_signed }
import ./helpers/times { wait_until_date, wall }
import ./main { play }

with scenarios

fn cut_off_by(staff: TestClient, signs: [Str], starts: Str, ends: Str, id: Text? = none) -> CutOff {
  passage_ids = signs.map(sign => passage_signed(staff, sign).id)
  staff.send(Server.cut_offs.by_closure(id, passage_ids, wall(starts), wall(ends)))
}

const nothing = CutOff { no_way_out: [], no_step_free_way_out: [] }
const lower_floor = CutOff { ..nothing, no_step_free_way_out: ["Cinema Foyer", "Sunken Garden"] }

test "another closure counts only if it overlaps, and hasn't ended" {
  play(() => {
    staff = open_sample()
    expect cut_off_by(staff, [lift], "14:00", "16:00") == nothing
    _ = plan(staff, [lift], "14:00", "16:00")
    expect cut_off_by(staff, [garden], "15:00", "17:00") == lower_floor
    expect cut_off_by(staff, [garden], "13:00", "14:01") == lower_floor
    expect cut_off_by(staff, [garden], "16:00", "17:00") == nothing
    expect cut_off_by(staff, [garden], "13:00", "14:00") == nothing

    wait_until_date("03-01T16:00")
    expect cut_off_by(staff, [garden], "15:00", "17:00") == nothing
    expect cut_off_by(staff, [lift, garden], "15:00", "17:00") == lower_floor
  })
}

test "a closure that's being edited isn't counted against itself" {
  play(() => {
    staff = open_sample()
    saved = plan(staff, [lift, garden], "14:00", "16:00")
    expect cut_off_by(staff, [lift, garden], "14:00", "17:00", id: saved.id) == lower_floor
    expect cut_off_by(staff, [garden], "14:00", "16:00", id: saved.id) == nothing
    expect cut_off_by(staff, [lift, garden], "14:00", "16:00", id: saved.id) == lower_floor
    expect cut_off_by(staff, [lift, garden], "14:00", "16:00") == nothing
    expect cut_off_by(staff, [lift, garden], "14:00", "17:00") == lower_floor
  })
}

test "a junction is named if it would be cut off for longer, or sooner" {
  play(() => {
    staff = open_sample()
    stairs_only = CutOff { ..nothing, no_step_free_way_out: ["East Gallery"] }
    _ = plan(staff, [gallery], "14:00", "16:00")
    expect cut_off_by(staff, [gallery], "15:00", "22:00") == stairs_only
    expect cut_off_by(staff, [gallery], "14:30", "15:30") == nothing
    expect cut_off_by(staff, [gallery], "13:59", "15:30") == stairs_only

    // The part of it that has passed doesn't count.
    wait_until_date("03-01T14:00")
    expect cut_off_by(staff, [gallery], "13:59", "15:30") == nothing
  })
}

test "two other closures count together only while both last" {
  (lift_ends, no_way_out) =
    each<(Str, List<Text>)>(("15:00", []), ("15:01", ["Cinema Foyer", "Sunken Garden"]))
  play(() => {
    staff = open_sample()
    _ = plan(staff, [lift], "14:00", lift_ends)
    _ = plan(staff, [garden], "15:00", "16:00")
    expect cut_off_by(staff, ["Garden Steps to B2"], "14:00", "16:00")
      == CutOff { ..nothing, no_way_out }
  })
}

test "a junction that would have no way out for part of the time is named only for that" {
  play(() => {
    staff = open_sample()
    _ = plan(staff, ["Down to Atrium"], "15:00", "15:30")
    expect cut_off_by(staff, [gallery], "14:00", "16:00")
      == CutOff { ..nothing, no_way_out: ["East Gallery"] }
  })
}

test "a shut passage is closed, and only what's newly cut off is named" {
  play(() => {
    staff = open_sample()
    no_way = CutOff { ..nothing, no_way_out: ["East Gallery"] }
    expect cut_off_by(staff, [gallery, "Down to Atrium"], "14:00", "16:00") == no_way
    shut(staff, gallery)
    expect cut_off_by(staff, [gallery, lift], "14:00", "16:00") == nothing
    expect cut_off_by(staff, ["Down to Atrium"], "14:00", "16:00") == no_way
  })
}

const stairs = "Down to Atrium"
const gallery_shut_in = CutOff { ..nothing, no_way_out: ["East Gallery"] }

// The gallery's other passage is open from 07:00 until 21:00.
test "a passage is closed while it's outside its hours, with the closure and without it" {
  play(() => {
    staff = open_sample()
    expect cut_off_by(staff, [stairs], "21:00", "23:00") == gallery_shut_in
    expect cut_off_by(staff, [stairs], "19:00", "21:01") == gallery_shut_in
    expect cut_off_by(staff, [stairs], "19:00", "21:00") == nothing
    expect cut_off_by(staff, [gallery], "21:00", "23:00") == nothing

    var a_year_on = wall("10:00")
    a_year_on.date = time.Date.of(2028, 3, 1) else panic("it's valid")
    ids = [passage_signed(staff, stairs).id]
    expect staff.send(Server.cut_offs.by_closure(none, ids, wall("10:00"), a_year_on))
      == gallery_shut_in
  })
}

// The alley's other passage is open from 11:00 until 23:30.
test "a closure gets the all-clear up to the very minutes at which the other way opens and closes" {
  play(() => {
    staff = open_sample()
    alley_shut_in = CutOff { ..nothing, no_way_out: ["Lantern Alley"] }
    expect cut_off_by(staff, ["Down to Market"], "11:00", "23:30") == nothing
    expect cut_off_by(staff, ["Down to Market"], "10:59", "12:00") == alley_shut_in
    expect cut_off_by(staff, ["Down to Market"], "11:00", "23:31") == alley_shut_in
  })
}

// The lift closes at 23:00, which leaves only the garden's steps.
test "hours count for a step-free way out too" {
  play(() => {
    staff = open_sample()
    expect cut_off_by(staff, [garden], "22:00", "23:00") == nothing
    expect cut_off_by(staff, [garden], "22:00", "23:01") == lower_floor
  })
}

test "each day of a closure goes by that weekday's hours" {
  play(() => {
    staff = open_sample()
    usual = day("07:00", "21:00")
    set_week(staff, gallery, week_of(usual, usual, :closed))
    expect cut_off_by(staff, [stairs], "03-06T10:00", "03-06T12:00") == nothing
    expect cut_off_by(staff, [stairs], "03-07T10:00", "03-07T12:00") == gallery_shut_in
  })
}

// In Toronto 02:30 is skipped on 14 March, so the gallery's hours end at 01:30 on that night alone.
test "a closure names a junction that it cuts off only on the night that the clocks change" {
  (ends, expected) = each(("03-14T01:30", nothing), ("04-30T00:00", gallery_shut_in))
  play(() => {
    staff = open_sample()
    set_zone(staff, "America/Toronto")
    set_week(staff, gallery, daily("07:00", "02:30"))
    set_week(staff, stairs, daily("07:00", "01:45"))
    expect cut_off_by(staff, [stairs], "03-01T10:00", ends) == expected
  })
}

test "a closure may last until the last date that there is, or be on it" {
  play(() => {
    staff = open_sample()
    set_zone(staff, each("America/Toronto", "Pacific/Kiritimati"))
    var starts = wall("00:00"), ends = wall("23:59")
    ends.date = time.Date.of(9999, 12, 31) else panic("it's valid")
    if each(false, true) { starts.date = ends.date }
    ids = [passage_signed(staff, stairs).id]
    expect staff.send(Server.cut_offs.by_closure(none, ids, starts, ends)) == gallery_shut_in
  })
}

test "a station is a way out, and a junction that has one needs no passage" {
  play(() => {
    inner = ["West Arcade", "Fountain · Exits 2–4", "Down to Atrium"]
    staff = open_sample()
    expect cut_off_by(staff, inner, "14:00", "16:00") == nothing
    expect cut_off_by(staff, inner + ["Shops & Clock Hall"], "14:00", "16:00")
      == CutOff { ..nothing, no_way_out: ["Clock Hall", "East Gallery"] }
  })
}

test "only staff can ask" {
  play(() => {
    asking = Server.cut_offs.by_closure(none, [], wall("14:00"), wall("16:00"))
    expect joined("ann").post_call(asking).status() == 403
    expect anonymous().post_call(asking).status() == 401
  })
}

// ## Against a plain model, which looks for a way out of each junction at each minute

fn gets_out(open: [Drawn], path: [Int], exit: Int) -> Bool {
  here = path[path.size - 1]
  here == exit or open.any(it => {
    there = it.ends.0 + it.ends.1 - here
    (it.ends.0 == here or it.ends.1 == here)
      and not path.has(there)
      and gets_out(open, path + [there], exit)
  })
}

// The passages with `true` are the closure's. `is_open` says if one is at that minute, without it.
fn lost_at(
  drawn: [(Drawn, Bool)],
  exit: Spot,
  minutes: [Int],
  is_open: fn(Size, Int) -> Bool,
) -> CutOff {
  var lost = Set<(Int, Bool)>()
  for minute in minutes {
    for is_step_free in [false, true] {
      var without = List<Drawn>(), with_it = List<Drawn>()
      for i, (it, is_chosen) in drawn {
        if it.is_shut or (is_step_free and it.has_stairs) or not is_open(i, minute) { continue }
        without.push(it)
        if not is_chosen { with_it.push(it) }
      }

      for spot in 0..=4 {
        if gets_out(without, [spot], exit) and not gets_out(with_it, [spot], exit) {
          _ = lost.add((spot, is_step_free))
        }
      }
    }
  }

  spots = [0, 1, 2, 3, 4]
  no_way = spots.filter(it => lost.has((it, false)))
  no_step_free = spots.filter(it => lost.has((it, true)) and not no_way.has(it))
  CutOff {
    no_way_out: no_way.map(it => "Junction {it}"),
    no_step_free_way_out: no_step_free.map(it => "Junction {it}"),
  }
}

fn chosen_ids(drawn: [(Drawn, Bool)]) -> List<Text> {
  var ids = List<Text>()
  for i, (_, is_chosen) in drawn {
    if is_chosen { ids.push("{i}") }
  }

  ids
}

fn minutes_where(from: Int, until: Int, is_wanted: fn(Int) -> Bool) -> List<Int> {
  List.filled_by(max(0, until - from), i => from + i).filter(it => is_wanted(it))
}

type Days = Int where 0 <= it <= 20

test "the junctions that are named are those that the model loses at some minute" (
  passages: [(Drawn, Bool); 8],
  exit: Spot,
  times: [Soon; 2],
  days: Days?,
) {
  set_time_limit(2m)
  drawn = passages.filter(((it, _)) => it.ends.0 != it.ends.1)
  from = min(times[0], times[1])
  until = max(times[0], times[1]) + whole_day * (days else 0)

  // Nothing opens or closes in the daytime.
  minutes = minutes_where(from, until, it => it % whole_day <= 30)
  db = drawn_mall(drawn.map(it => it.0), [exit])
  span = Span { from: moment_at(from), until: moment_at(until) }
  expect cut_off_during(db, none, chosen_ids(drawn), span, mall.clock(db, span.from))
    == lost_at(drawn, exit, minutes, (i, minute) => is_open_throughout(drawn[i].0, minute, minute))
}
