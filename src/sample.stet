// A small mall that staff can load into an empty map, to try the guide.
import calls
import time { TimeOfDay }
import server/backend { Staff, Tx }
import ../share/grid { Across, Down }
import ../share/hours { Hours, Week }
import ../share/kinds { Kind }
import ./blank_names
import ./mall
import ./state { End, Junction, Minutes, Passage, State, Storefront }

// `time_zone` is the staff's device's, which is used unless they've chosen one.
//
// The checks for blank names never fail here. They let State.rules be proved of this mutation too,
// since the prover can't work out whether each constant below shows something.
export mutation load(_: Staff, edit db: State, edit tx: Tx, time_zone: Text) {
  if db.junctions.size() > 0 {
    fail calls.invalid("The sample only goes into an empty map.")
  }

  if db.mall.time_zone is none {
    db.mall = state.Mall { name: "Central Underground", time_zone: mall.known_zone(time_zone) }
  }

  ids = Place.all.map(_ => tx.new_id())
  for i, place in Place.all {
    invariant every done in 0..i { db.junctions.row(ids[done]) is not none }

    blank_names.check_name(place.title, none)
    junction = Junction { name: place.title, across: place.across, down: place.down }
    db.junctions.insert(ids[i], junction)
  }

  for link in links {
    passage = link.passage(ids)
    blank_names.check_sign(passage.first.sign, none, "first.sign")
    blank_names.check_sign(passage.second.sign, none, "second.sign")
    db.passages.insert(tx.new_id(), passage)
  }

  for (place, kind, name, looks) in storefronts {
    blank_names.check_name(name, none)
    junction_id = ids[Int(place)]
    db.storefronts.insert(tx.new_id(), Storefront {
      name,
      looks,
      kind,
      junction_id,
      keeper_id: none,
    })
  }
}

table Place | title: Str       | across: Across | down: Down {
  station   | "Station Gate"   | 50             | 6
  clock     | "Clock Hall"     | 50             | 22
  arcade    | "West Arcade"    | 28             | 22
  gallery   | "East Gallery"   | 72             | 22
  alley     | "Lantern Alley"  | 9              | 31
  market    | "Market Corner"  | 28             | 42
  fountain  | "Fountain Plaza" | 50             | 42
  atrium    | "Atrium"         | 72             | 42
  lifts     | "Lift Lobby"     | 91             | 52
  river     | "River Gate"     | 28             | 62
  garden    | "Sunken Garden"  | 50             | 62
  cinema    | "Cinema Foyer"   | 72             | 62
}

// Each end has the sign that's seen from it.
data Link {
  first: (Place, Str),
  second: (Place, Str),
  minutes: Minutes,
  open: (Str, Str)?,
  has_stairs: Bool,
}

fn Link.new(
  first: (Place, Str),
  second: (Place, Str),
  minutes: Minutes,
  open: (Str, Str)? = none,
  has_stairs: Bool = false,
) -> Link {
  Link { first, second, minutes, open, has_stairs }
}

fn Link.passage(self, junction_ids: [Text]) -> Passage {
  Passage {
    first: End { junction_id: junction_ids[Int(@first.0)], sign: @first.1 },
    second: End { junction_id: junction_ids[Int(@second.0)], sign: @second.1 },
    minutes: @minutes,
    has_stairs: @has_stairs,
    hours: @week(),
  }
}

fn Link.week(self) -> Week {
  (opens, closes) = @open else return :always_open
  :every_day(Hours { opens: read(opens), closes: read(closes) })
}

fn read(of_day: Str) -> TimeOfDay {
  TimeOfDay.parse(of_day) else panic("the sample's times are valid")
}

const links = [
  Link((:station, "Shops & Clock Hall"), (:clock, "Trains"), 3, open: ("05:00", "00:30")),
  Link((:clock, "West Arcade"), (:arcade, "Clock Hall & Trains"), 2),
  Link((:clock, "East Gallery"), (:gallery, "Clock Hall & Trains"), 3, open: ("07:00", "21:00")),
  Link((:clock, "Fountain · Exits 2–4"), (:fountain, "Clock Hall & Trains"), 2),
  Link((:arcade, "Lantern Alley Eats"), (:alley, "West Arcade"), 2, open: ("11:00", "23:30")),
  Link((:alley, "Down to Market"), (:market, "Up to Lantern Alley"), 2, has_stairs: true),
  Link((:arcade, "Food Market"), (:market, "West Arcade"), 3, open: ("08:00", "20:00")),
  Link((:market, "Fountain Plaza"), (:fountain, "Food Market"), 2),
  Link((:fountain, "Atrium & Lifts"), (:atrium, "Fountain Plaza"), 2, open: ("06:00", "22:00")),
  Link((:gallery, "Down to Atrium"), (:atrium, "Up to East Gallery"), 1, has_stairs: true),
  Link((:fountain, "Garden Steps to B2"), (:garden, "Up to Fountain Plaza"), 1, has_stairs: true),
  Link((:atrium, "Lifts · Exit 3"), (:lifts, "Atrium"), 2),
  Link((:lifts, "Lift to B2 Cinema"), (:cinema, "Lift to B1"), 2, open: ("06:00", "23:00")),
  Link((:cinema, "Sunken Garden"), (:garden, "Cinema"), 2),
  Link((:market, "Ramp to Exit 4"), (:river, "Ramp to Market"), 4, open: ("06:00", "22:30")),
  Link((:river, "Garden & Cinema"), (:garden, "River · Exit 4"), 3),
]

const storefronts: List<(Place, Kind, Str, Str)> = [
  (:station, :station, "Central Station", "Row of ticket gates"),
  (:station, :shop, "Platform News", "Blue kiosk with magazine racks"),
  (:clock, :food, "Minute Hand Coffee", "Round counter under the big clock"),
  (:clock, :service, "Information Desk", "White desk with a large “i”"),
  (:arcade, :shop, "Mole Books", "Dark green front, brass letters"),
  (:arcade, :exit, "Exit 1 · City Hall", "Yellow sign over glass doors"),
  (:gallery, :shop, "Thread & Needle", "Mannequins in a curved window"),
  (:gallery, :service, "Bright Eyes Opticians", "Giant pair of spectacles"),
  (:alley, :food, "Ramen Tanuki", "Red paper lanterns"),
  (:alley, :food, "Dumpling House", "Steamers stacked in the window"),
  (:market, :food, "Crumb Bakery", "Striped orange awning"),
  (:market, :shop, "Daily Mart", "Fruit crates outside"),
  (:fountain, :shop, "Petal & Stem", "Buckets of flowers by the fountain"),
  (:fountain, :toilets, "Plaza Toilets", "Blue tiled doorway"),
  (:fountain, :exit, "Exit 2 · Bus Terminal", "Yellow sign beside a ramp"),
  (:atrium, :service, "Green Cross Pharmacy", "Glowing green cross"),
  (:atrium, :shop, "Toy Burrow", "Model train in the window"),
  (:lifts, :exit, "Exit 3 · Museum", "Yellow sign by the glass lifts"),
  (:river, :exit, "Exit 4 · Riverside", "Yellow sign and daylight"),
  (:garden, :food, "Fern Tea Room", "Wicker chairs among the plants"),
  (:cinema, :service, "Starlight Cinema", "Marquee with white bulbs"),
  (:cinema, :toilets, "Foyer Toilets", "Beside the popcorn stand"),
]
