// These ask the server as a visitor's page would, in the sample mall. Each answer was worked out by
// hand from sample.stet.
import calls
import server/scenarios { anonymous, kill, start }
import ../share/hours { clock }
import ./helpers/as_staff { set_zone, shut }
import ./helpers/as_visitor { any_way, step_free }
import ./helpers/drawn_mall {
  Drawn, Soon, Spot, date_at, drawn_mall, is_open_throughout, moment_at, shown_at, whole_day,
}
import ./helpers/sample_mall { open_sample, place }
import ./helpers/times { wait_until_time }
import ./main { play }
import ./mall_clock { utc }

with scenarios

fn ask(seen: Str, destination: Str, needs: Needs) -> Directions {
  anonymous().send(Server.guide.directions(place(seen).junction_id, place(destination).id, needs))
}

fn itinerary(seen: Str, destination: Str, needs: Needs) -> Itinerary {
  :follow(told) = ask(seen, destination, needs) else panic("there's a way")
  told
}

// Follows the directions to their end without any time passing, and returns the signs.
fn signs_followed(seen: Str, destination: Str, needs: Needs) -> List<Text> {
  var here = place(seen).junction_id, followed = List<Text>()
  goal = place(destination).id
  while anonymous().send(Server.guide.directions(here, goal, needs)) is :follow(told) {
    followed.push(told.steps[0].sign)
    here = told.steps[0].next_id
  }

  followed
}

test "each sign is the one seen from her end, there and back, and after a restart" {
  play(() => {
    _ = open_sample()
    expect signs_followed("Platform News", "Starlight Cinema", any_way)
      == ["Shops & Clock Hall", "Fountain · Exits 2–4", "Garden Steps to B2", "Cinema"]
    kill()
    start([])
    expect signs_followed("Starlight Cinema", "Platform News", any_way)
      == ["Sunken Garden", "Up to Fountain Plaza", "Clock Hall & Trains", "Trains"]
    expect ask("Crumb Bakery", "Daily Mart", any_way)
      == :arrived(Stay { warning: none, shut_in: none })
  })
}

test "she's sent her later signs too, each with its own time to set off by" {
  play(() => {
    _ = open_sample()
    steps = itinerary("Starlight Cinema", "Mole Books", step_free).steps
    expect steps.map(it => (it.sign, it.minutes_left, it.deadline?.at)) == [
      ("Lift to B1", 10, some(clock("21:54"))),
      ("Atrium", 8, some(clock("21:56"))),
      ("Fountain Plaza", 6, some(clock("21:58"))),
      ("Clock Hall & Trains", 4, none),
      ("West Arcade", 2, none),
    ]
  })
}

test "a step-free route takes the lift, then the ramp if that's shut, and never the stairs" {
  play(() => {
    staff = open_sample()
    expect signs_followed("Petal & Stem", "Starlight Cinema", step_free)
      == ["Atrium & Lifts", "Lifts · Exit 3", "Lift to B2 Cinema"]
    shut(staff, "Lift to B2 Cinema")
    expect signs_followed("Petal & Stem", "Starlight Cinema", step_free)
      == ["Food Market", "Ramp to Exit 4", "Garden & Cinema", "Cinema"]

    shut(staff, "Ramp to Exit 4")
    nearest_exit_id = place("Exit 2 · Bus Terminal").id
    expect ask("Petal & Stem", "Starlight Cinema", step_free) == :no_route(NoRoute {
      opening: none,
      is_open_with_stairs: true,
      nearest_exit_id,
      is_shut_in: false,
    })
  })
}

test "a passage is left out once she couldn't be through it by closing time" {
  play(() => {
    _ = open_sample()

    // The gallery closes at 21:00. It's 3 minutes long, and 3 minutes from the station.
    wait_until_time("20:53:30")
    step = copy itinerary("Platform News", "Thread & Needle", any_way).steps[0]
    expect (step.signs_left, step.minutes_left, step.has_stairs_later) == (2, 6, false)
    expect step.deadline == Deadline { at: clock("20:54"), moment: utc("2027-03-01T20:54") }

    wait_until_time("20:54")
    detour = copy itinerary("Platform News", "Thread & Needle", any_way).steps[0]
    expect (detour.signs_left, detour.minutes_left, detour.has_stairs_later) == (4, 8, true)
    expect ask("Platform News", "Thread & Needle", step_free) is :no_route(why)
      and why.opening?.at == clock("07:00")
  })
}

test "closing times go by the mall's clocks, and not the server's" {
  play(() => {
    staff = open_sample()
    expect ask("Mole Books", "Ramen Tanuki", step_free) is :no_route(_)  // It opens at 11:00.
    set_zone(staff, "Asia/Tokyo")
    expect signs_followed("Mole Books", "Ramen Tanuki", step_free) == ["Lantern Alley Eats"]
  })
}

test "she's warned if there's no way out when she arrives, or won't be within the hour" {
  play(() => {
    _ = open_sample()
    in_time = Warning.leave_before(clock("20:57"))
    cases: List<(Str, Warning?)> = [
      ("19:53", none),
      ("19:53:59", none),
      ("19:54", in_time),
      ("20:53", in_time),
      ("20:53:59", in_time),
      ("20:54", :no_way_out),
      ("20:55", :no_way_out),
    ]
    for (of_day, warning) in cases {
      wait_until_time(of_day)
      told = itinerary("Information Desk", "Thread & Needle", step_free)
      expect (told.steps[0].sign, told.stay.warning) == ("East Gallery", warning)
    }
  })
}

test "a route is rechecked as of when it was planned, and never as of a time to come" {
  play(() => {
    staff = open_sample()
    (desk, shop) = (place("Information Desk").junction_id, place("Thread & Needle").id)
    wait_until_time("20:56")
    planned = itinerary("Information Desk", "Thread & Needle", step_free)
    recheck = Server.guide.recheck(planned.planned_at, desk, shop, step_free)
    wait_until_time("20:58")
    expect anonymous().send(recheck) == :follow(planned)
    expect anonymous().send(Server.guide.recheck(utc("2027-03-02T12:00"), desk, shop, step_free))
      is :no_route(_)
    shut(staff, "East Gallery")
    expect anonymous().send(recheck) is :no_route(_)

    earliest = Server.guide.recheck(utc("0000-01-01T00:00"), desk, shop, step_free)
    expect anonymous().send(earliest) fails e and e.kind is :invalid
  })
}

test "a visitor is told if her place or her destination isn't on the map" {
  play(() => {
    _ = open_sample()
    books = place("Mole Books")
    expect anonymous().send(Server.guide.directions("gone", books.id, any_way)) is :unknown_start
    expect anonymous().send(Server.guide.directions(books.junction_id, "gone", any_way))
      is :unknown_destination
  })
}

// ## Against a plain model, which lists every way and tries setting off at each minute

// Each of its passages is a position in the list that was drawn, with her minutes at its far end.
data Way { passages: List<(Int, Int)> = [], minutes: Int = 0 }

// Every way on from the end of `path` to `goal` that doesn't retrace her steps, whatever the time.
fn ways(drawn: [Drawn], path: [Int], goal: Int, needs: Needs, so_far: Way = Way {}) -> List<Way> {
  here = path[path.size - 1]
  if here == goal { return [so_far] }
  var found = List<Way>()
  for i, passage in drawn {
    (first, second) = passage.ends
    there = if first == here { second } else if second == here { first } else { continue }
    if path.has(there) or passage.is_shut or (needs.is_step_free and passage.has_stairs) {
      continue
    }

    extra = if needs.has_extra_time { passage.minutes - passage.minutes / 2 } else { 0 }
    minutes = so_far.minutes + passage.minutes + extra
    longer = Way { passages: so_far.passages + [(i, minutes)], minutes }
    found.append(ways(drawn, path + [Int(there)], goal, needs, longer))
  }

  found
}

fn Way.is_open(self, drawn: [Drawn], left: Int) -> Bool {
  @passages.all(((i, through)) => is_open_throughout(drawn[i], left, left + through))
}

fn least_minutes(drawn: [Drawn], goal: Int, needs: Needs, left: Int, from: Int = 0) -> Int? {
  ways(drawn, [from], goal, needs).filter(it => it.is_open(drawn, left)).map(it => it.minutes).min()
}

fn first_minute(left: Int, days: Int, is_wanted: fn(Int) -> Bool) -> Int? {
  for minute in left..left + days * whole_day {
    // Nothing opens or closes in the daytime, and no walk is long enough to reach from it.
    if 130 < minute % whole_day < whole_day - 60 { continue }
    if is_wanted(minute) { return minute }
  }

  none
}

// What she'd find by asking for each of the doors at each minute, from her arrival at `goal`.
fn shut_in_for(drawn: [Drawn], doors: [Spot], goal: Int, needs: Needs, arrival: Int) -> Int? {
  ways_out = doors.flat_map(door => ways(drawn, [goal], door, needs))
  first_minute(arrival, 1, minute => not ways_out.any(it => it.is_open(drawn, minute)))
}

fn modeled_warning(
  drawn: [Drawn],
  doors: [Spot],
  goal: Int,
  needs: Needs,
  arrival: Int,
) -> Warning? {
  shut_in = try shut_in_for(drawn, doors, goal, needs, arrival)
  if shut_in == arrival { return :no_way_out }
  if shut_in - arrival <= 60 { :leave_before(shown_at(shut_in)) } else { none }
}

// A step for each junction of this way, from junction 0.
fn Way.steps(self, drawn: [Drawn], left: Int) -> List<Step> {
  var steps = List<Step>(), rest = copy self, here = 0
  while rest.passages.first() is some((first, minutes)) {
    steps.push(rest.step(drawn, here, left))
    here = drawn[first].ends.0 + drawn[first].ends.1 - here
    rest = Way {
      passages: rest.passages[1..].map(((i, through)) => (i, through - minutes)),
      minutes: rest.minutes - minutes,
    }
  }

  steps
}

fn Way.step(self, drawn: [Drawn], here: Int, left: Int) -> Step {
  (first, minutes) = @passages[0]
  next = drawn[first].ends.0 + drawn[first].ends.1 - here
  too_late = first_minute(left, 9, minute => not @is_open(drawn, minute))
  Step {
    from_id: "{here}",
    passage_id: "{first}",
    sign: "{first} from {here}",
    minutes,
    has_stairs: drawn[first].has_stairs,
    next_id: "{next}",
    next_name: "Junction {next}",
    signs_left: @passages.size,
    minutes_left: @minutes,
    has_stairs_later: @passages[1..].any(((i, _)) => drawn[i].has_stairs),
    deadline: too_late.map(it => Deadline { at: shown_at(it), moment: moment_at(it) }),
  }
}

// When she'd be shut in is exact for two hours, and is never too late.
fn check_stay(stay: Stay, drawn: [Drawn], doors: [Spot], goal: Int, needs: Needs, arrival: Int) {
  expect stay.warning == modeled_warning(drawn, doors, goal, needs, arrival)

  (told, two_hours_on) = (stay.shut_in, moment_at(arrival + 120))
  minute = shut_in_for(drawn, doors, goal, needs, arrival)
  if minute.map(it => ShutIn { at: shown_at(it), moment: moment_at(it) }) is some(due) {
    expect told == due or (told is some(it) and two_hours_on < it.moment < due.moment)
  } else {
    expect told is not some(it) or it.moment > two_hours_on
  }
}

test "all that she's told is what the model says" (
  passages: [Drawn; 10],
  exits: [Spot; 2],
  station: Spot?,
  needs: Needs,
  left: Soon,
) {
  set_time_limit(2m)
  drawn = passages.filter(it => it.ends.0 != it.ends.1)
  db = drawn_mall(drawn, exits, station: station)
  var doors: List<Spot> = [exits[0], exits[1]]
  if station is some(gate) { doors.push(gate) }
  :arrived(stay) =
    directions_at(db, mall.clock(db, moment_at(left)), "0", "0", needs) else panic("she's there")
  check_stay(stay, drawn, doors, 0, needs, left)
  for goal in 1..=4 {
    all_ways = ways(drawn, [0], goal, needs)
    told = directions_at(db, mall.clock(db, moment_at(left)), "0", "{goal}", needs)
    if least_minutes(drawn, goal, needs, left) is some(least) {
      quickest = all_ways.filter(it => it.minutes == least and it.is_open(drawn, left))
      :follow(Itinerary { planned_at, steps, stay: at_goal }) =
        told else panic("the model has a route")
      expect planned_at == moment_at(left) and quickest.any(it => it.steps(drawn, left) == steps)
      check_stay(at_goal, drawn, doors, goal, needs, left + least)
      continue
    }

    opening = first_minute(left, 7, minute => all_ways.any(it => it.is_open(drawn, minute)))
    with_stairs = least_minutes(drawn, goal, Needs { ..needs, is_step_free: false }, left)
    to_exits = exits.filter_map(exit => ("{exit}", try least_minutes(drawn, exit, needs, left)))
    nearest = to_exits.filter(it => it.1 == to_exits.map(other => other.1).min()).map(it => it.0)
    :no_route(why) = told else panic("the model has no route")
    expect why.opening
      == opening.map(it => Opening { date: date_at(it), at: shown_at(it), today: date_at(left) })
    expect why.is_open_with_stairs == (with_stairs is not none)
    expect if why.nearest_exit_id is some(id) { nearest.has(id) } else { nearest.is_empty() }
    has_train = station is some(spot) and least_minutes(drawn, spot, needs, left) is not none
    expect why.is_shut_in == (nearest.is_empty() and not has_train)
  }
}

// Follows the signs from junction 0 as the time passes, and returns the minute at which she
// arrives.
fn follow_signs(drawn: [Drawn], goal: Int, needs: Needs, left: Int) -> Int? {
  db = drawn_mall(drawn, [])
  var here = 0, now = left, promised = Int.max_value()
  loop {
    told = directions_at(db, mall.clock(db, moment_at(now)), "{here}", "{goal}", needs)
    :follow(rest) = told else return if told is :arrived(_) { some(now) } else { none }
    step = rest.steps[0]
    passage = drawn[step.passage_id.to_int() else panic("an id is a position")]
    expect is_open_throughout(passage, now, now + step.minutes)
    expect not passage.is_shut and not (needs.is_step_free and passage.has_stairs)
    expect step.minutes_left == least_minutes(drawn, goal, needs, now, from: here)
    expect now + step.minutes_left <= promised

    promised = now + step.minutes_left
    here = step.next_id.to_int() else panic("an id is a number")
    now += step.minutes
    if here == goal { expect now == promised }
  }
}

test "if she keeps to the signs, she arrives no later than she was told" (
  passages: [Drawn; 10],
  goal: Spot,
  needs: Needs,
  left: Soon,
) {
  drawn = passages.filter(it => it.ends.0 != it.ends.1)
  arrival = follow_signs(drawn, goal, needs, left)
  expect (arrival is none) == (least_minutes(drawn, goal, needs, left) is none)
}

test "she arrives early if a shortcut opens while she walks" {
  hall = Drawn { ends: (0, 1), minutes: 1, has_stairs: false, is_shut: false, open: none }
  long_way = Drawn { ..hall, ends: (1, 2), minutes: 2 }
  shortcut = Drawn { ..hall, ends: (1, 2), open: (1, 30) }
  drawn = [hall, long_way, shortcut]
  expect least_minutes(drawn, 2, any_way, 0) == 3
  expect follow_signs(drawn, 2, any_way, 0) == 2
}

test "exactly an hour after her arrival counts as within the hour" {
  gate = Drawn { ends: (0, 1), minutes: 2, has_stairs: false, is_shut: false, open: (30, 2) }
  db = drawn_mall([gate], [1])
  (sooner, warning) = each<(Duration, Warning?)>((0s, :leave_before(shown_at(0))), (1us, none))
  now = moment_at(-60) - sooner
  expect directions_at(db, mall.clock(db, now), "0", "0", any_way) is :arrived(stay)
    and stay.warning == warning
}
