// These ask the server as a visitor's page would, in the sample mall. Each answer was worked out by
// hand from sample.stet.
import calls { Seen }
import server/scenarios { TestClient, anonymous, kill, start, wait }
import ../share/hours { clock, ms_between }
import ./main { play }
import ./mall { set_zone }
import ./passages
import ./sample { open_sample }

with scenarios

pub const any_way = Needs { is_step_free: false, has_extra_time: false }
pub const step_free = Needs { is_step_free: true, has_extra_time: false }

pub fn place(name: Str) -> Place {
  all_places = anonymous().send(Server.guide.places())
  all_places.first_where(it => it.name == name) else panic("no storefront has that name")
}

// Waits until the clocks in a mall that's on UTC next show this time.
pub fn wait_until(of_day: Str) {
  wait(Duration.from_ms(ms_between(time.time_of_day(Clock.now()), clock(of_day))))
}

pub fn passage_signed(staff: TestClient, sign: Str) -> passages.Passage {
  all_passages = staff.send(Server.passages.list())
  all_passages.first_where(it => it.details.first.sign == sign) else panic("no such sign")
}

pub fn shut(staff: TestClient, sign: Str) {
  staff.send(Server.passages.set_shut(Seen.of(passage_signed(staff, sign)), true))
}

fn ask(seen: Str, destination: Str, needs: Needs) -> Directions {
  anonymous().send(Server.guide.directions(place(seen).junction_id, place(destination).id, needs))
}

// Follows the directions to their end without any time passing, and returns the signs.
fn signs(seen: Str, destination: Str, needs: Needs) -> List<Text> {
  var here = place(seen).junction_id, followed = List<Text>()
  goal = place(destination).id
  while anonymous().send(Server.guide.directions(here, goal, needs)) is :follow(step) {
    followed.push(step.sign)
    here = step.next_id
  }

  followed
}

test "each sign is the one seen from her end, there and back, and after a restart" {
  play(() => {
    _ = open_sample()
    expect signs("Platform News", "Starlight Cinema", any_way)
      == ["Shops & Clock Hall", "Fountain · Exits 2–4", "Garden Steps to B2", "Cinema"]
    kill()
    start([])
    expect signs("Starlight Cinema", "Platform News", any_way)
      == ["Sunken Garden", "Up to Fountain Plaza", "Clock Hall & Trains", "Trains"]
    expect ask("Crumb Bakery", "Daily Mart", any_way) is :arrived
  })
}

test "a step-free route takes the lift, then the ramp if that's shut, and never the stairs" {
  play(() => {
    staff = open_sample()
    expect signs("Petal & Stem", "Starlight Cinema", step_free)
      == ["Atrium & Lifts", "Lifts · Exit 3", "Lift to B2 Cinema"]
    shut(staff, "Lift to B2 Cinema")
    expect signs("Petal & Stem", "Starlight Cinema", step_free)
      == ["Food Market", "Ramp to Exit 4", "Garden & Cinema", "Cinema"]

    shut(staff, "Ramp to Exit 4")
    nearest_exit_id = place("Exit 2 · Bus Terminal").id
    expect ask("Petal & Stem", "Starlight Cinema", step_free)
      == :no_route(NoRoute { opens_at: none, is_open_with_stairs: true, nearest_exit_id })
  })
}

test "a passage is left out once she couldn't be through it by closing time" {
  play(() => {
    _ = open_sample()

    // The gallery closes at 21:00. It's 3 minutes long, and 3 minutes from the station.
    wait_until("20:53:30")
    :follow(step) = ask("Platform News", "Thread & Needle", any_way) else panic("there's a way")
    expect (step.signs_left, step.minutes_left, step.has_stairs_later) == (2, 6, false)
    expect step.deadline is some(it) and it.at == clock("20:54") and 28 <= it.seconds_left <= 30

    wait_until("20:54")
    :follow(detour) = ask("Platform News", "Thread & Needle", any_way) else panic("there's a way")
    expect (detour.signs_left, detour.minutes_left, detour.has_stairs_later) == (4, 8, true)
    expect ask("Platform News", "Thread & Needle", step_free) is :no_route(why)
      and why.opens_at == clock("07:00")
  })
}

test "closing times go by the mall's clocks, and not the server's" {
  play(() => {
    staff = open_sample()
    expect ask("Mole Books", "Ramen Tanuki", step_free) is :no_route(_)  // It opens at 11:00.
    set_zone(staff, "Asia/Tokyo")
    expect signs("Mole Books", "Ramen Tanuki", step_free) == ["Lantern Alley Eats"]
  })
}

test "a visitor is told if her place or her destination isn't on the map" {
  play(() => {
    _ = open_sample()
    books = place("Mole Books")
    expect anonymous().send(Server.guide.directions("gone", books.id, any_way)) is :unknown_start
    expect anonymous().send(Server.guide.directions(books.junction_id, "gone", any_way))
      is :unknown_destination
  })
}
