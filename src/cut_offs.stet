// Tells staff, before they save a closure, which junctions it would leave with no way out.
import server/backend { Now, Staff }
import ../share/hours { Week }
import ./mall
import ./mall_clock { MallClock, Span }
import ./state { DateAndMinute, State }

// Each has junctions' names. One that would have no way out at all is only in the first.
pub data CutOff { no_way_out: List<Text>, no_step_free_way_out: List<Text> }

// `closure_id` is that of the closure which is being edited, if any.
export query by_closure(
  _: Staff,
  db: State,
  now: Now,
  closure_id: Text?,
  passage_ids: List<Text>,
  starts: DateAndMinute,
  ends: DateAndMinute,
) -> CutOff {
  clock = mall.clock(db, now)
  Span { from, until } = clock.span(starts, ends)
  cut_off_during(db, closure_id, passage_ids, Span { from: max(from, now), until }, clock)
}

fn cut_off_during(
  db: State,
  own_id: Str?,
  passage_ids: [Text],
  span: Span,
  clock: MallClock,
) -> CutOff {
  network = Network(db)
  own = network.links_of(passage_ids)
  others = db.closures.all().to_list().filter(((id, _)) => id != own_id).map(((_, it)) => Other {
    span: clock.span(it.starts, it.ends),
    links: network.links_of(it.passage_ids),
  })

  // No other closure starts or ends in between these moments.
  changes = others.flat_map(it => [it.span.from, it.span.until]) + [span.from, span.until]
  var edges = changes.filter(it => span.from <= it <= span.until).sorted()
  edges.dedup()

  var no_way = Set<Size>(), no_step_free = Set<Size>()
  for i in 1..edges.size {
    stretch = Span { from: edges[i - 1], until: edges[i] }
    closed =
      others.filter(it => it.span.from <= stretch.from < it.span.until).flat_map(it => it.links)
    for part in clock.typical_parts(stretch) {
      for in_hours in batches_of(network.weeks, part, clock) {
        var before = network.links.map(it => in_hours[it.week])
        close(edit before, closed)
        var after = copy before
        close(edit after, own)
        no_way.extend(network.newly_cut_off(before, after, is_step_free: false))
        no_step_free.extend(network.newly_cut_off(before, after, is_step_free: true))
      }
    }
  }

  CutOff {
    no_way_out: network.names_where(it => no_way.has(it)),
    no_step_free_way_out: network.names_where(it => no_step_free.has(it) and not no_way.has(it)),
  }
}

data Other { span: Span, links: List<Size> }

// A passage may open or close at every minute, so moments are tried in batches, with a bit for
// each.
type Moments = u64

const batch_size = 64

fn close(edit open: List<Moments>, links: [Size]) {
  for link in links { open[link] = 0 }
}

// The span's start, and each moment of it at which some hours begin or end. A batch has those of
// its moments at which each of the weeks is open.
fn batches_of(weeks: [Week], span: Span, clock: MallClock) -> List<List<Moments>> {
  all_open = weeks.map(week => clock.open_spans(week, span))
  var changes = Set.of([span.from])
  for open in all_open {
    for it in open { changes.extend([it.from, it.until]) }
  }

  moments = changes.keys().filter(it => it < span.until).sorted()
  var batches = List<List<Moments>>()
  for batch in moments.chunks(batch_size) {
    batches.push(all_open.map(open => moments_within(batch, open)))
  }

  batches
}

fn moments_within(batch: [Moment], spans: [Span]) -> Moments {
  var found: Moments = 0
  for span in spans {
    found |= moments_before(batch, span.until) & ~moments_before(batch, span.from)
  }

  found
}

fn moments_before(batch: [Moment], end: Moment) -> Moments {
  count = batch.partition_point(it => it < end)
  if count == batch_size { u64.max_value() } else { (u64(1) << count) - 1 }
}

// The junctions in order of name, the passages that aren't shut, and the different weeks that they
// have. All go by their positions, since this is searched many times.
type Network {
  names: List<Text>,
  doors: List<Size>,
  links: List<Link>,
  link_positions: Map<Text, Size>,
  weeks: List<Week>,
  ways_on: List<List<WayOn>>,  // by junction
}

data Link { week: Size, has_stairs: Bool }
data WayOn { link: Size, to: Size }

fn Network.new(db: State) -> Network {
  rows = db.junctions.all_by(it => it.name).to_list()
  var positions = Map<Text, Size>()
  for i, (id, _) in rows { positions[id] = i }

  var links = List<Link>(), link_positions = Map<Text, Size>(), weeks = Map<Week, Size>()
  var ways_on = List.filled(rows.size, List<WayOn>())
  for (id, passage) in db.passages.all().to_list() {
    if passage.is_shut { continue }
    (first, second) = (positions[passage.first.junction_id], positions[passage.second.junction_id])
    ways_on[first].push(WayOn { link: links.size, to: second })
    ways_on[second].push(WayOn { link: links.size, to: first })
    link_positions[id] = links.size
    week = weeks.get_or_insert(passage.hours, weeks.size)
    links.push(Link { week, has_stairs: passage.has_stairs })
  }

  Network {
    names: rows.map(((_, junction)) => junction.name),
    doors: mall.doors(db).map(id => positions[id]),
    links,
    link_positions,
    weeks: weeks.keys(),
    ways_on,
  }
}

fn Network.links_of(self, passage_ids: [Text]) -> List<Size> {
  passage_ids.filter_map(id => @link_positions.get(id))
}

fn Network.names_where(self, is_wanted: fn(Size) -> Bool) -> List<Text> {
  var found = List<Text>()
  for i, name in @names {
    if is_wanted(i) { found.push(name) }
  }

  found
}

// `before` and `after` say when each link is open.
fn Network.newly_cut_off(
  self,
  before: [Moments],
  after: [Moments],
  is_step_free: Bool,
) -> List<Size> {
  still = @moments_with_way_out(after, is_step_free)
  var found = List<Size>()
  for junction, had in @moments_with_way_out(before, is_step_free) {
    if had != still[junction] { found.push(junction) }
  }

  found
}

// For each junction, the moments at which it leads to an exit or a station.
fn Network.moments_with_way_out(self, open: [Moments], is_step_free: Bool) -> List<Moments> {
  var found = List.filled(@names.size, Moments(0)), to_visit = Deque<Size>()
  for door in @doors {
    found[door] = u64.max_value()
    to_visit.push_back(door)
  }

  while to_visit.pop_front() is some(junction) {
    for way in @ways_on[junction] {
      if is_step_free and @links[way.link].has_stairs { continue }
      gained = found[junction] & open[way.link] & ~found[way.to]
      if gained == 0 { continue }
      found[way.to] |= gained
      to_visit.push_back(way.to)
    }
  }

  found
}
