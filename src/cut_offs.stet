// Tells staff, before they save a closure, which junctions it would leave with no way out.
import graph
import server/backend { Now, Staff }
import ./mall
import ./mall_clock { MallClock, Span }
import ./state { DateAndMinute, State }

// Each has junctions' names. One that would have no way out at all is only in the first.
pub data CutOff { no_way_out: List<Text>, no_step_free_way_out: List<Text> }

// `closure_id` is that of the closure which is being edited, if any.
export query by_closure(
  _: Staff,
  db: State,
  now: Now,
  closure_id: Text?,
  passage_ids: List<Text>,
  starts: DateAndMinute,
  ends: DateAndMinute,
) -> CutOff {
  clock = mall.clock(db, now)
  Span { from, until } = clock.span(starts, ends)
  cut_off_during(db, closure_id, passage_ids, Span { from: max(from, now), until }, clock)
}

fn cut_off_during(
  db: State,
  own_id: Str?,
  passage_ids: [Text],
  span: Span,
  clock: MallClock,
) -> CutOff {
  network = Network(db)
  own = network.links_of(passage_ids)
  others = db.closures.all().to_list().filter(((id, _)) => id != own_id).map(((_, it)) => Other {
    span: clock.span(it.starts, it.ends),
    links: network.links_of(it.passage_ids),
  })

  // Nothing changes in between these moments.
  changes = others.flat_map(it => [it.span.from, it.span.until]) + [span.from]
  var no_way = Set<Size>(), no_step_free = Set<Size>()
  for moment in Set.of(changes.filter(it => span.from <= it < span.until)) {
    var before = List.filled(network.links.size, false)
    for other in others {
      if other.span.from <= moment < other.span.until { close(edit before, other.links) }
    }

    var after = copy before
    close(edit after, own)
    no_way.extend(network.newly_cut_off(before, after, is_step_free: false))
    no_step_free.extend(network.newly_cut_off(before, after, is_step_free: true))
  }

  CutOff {
    no_way_out: network.names_where(it => no_way.has(it)),
    no_step_free_way_out: network.names_where(it => no_step_free.has(it) and not no_way.has(it)),
  }
}

data Other { span: Span, links: List<Size> }

fn close(edit is_closed: List<Bool>, links: [Size]) {
  for link in links { is_closed[link] = true }
}

// The junctions in order of name, and the passages that aren't shut, whatever their hours. Both go
// by their positions, since this is searched again each time that another closure starts or ends.
type Network {
  names: List<Text>,
  doors: List<Size>,
  links: List<Link>,
  link_positions: Map<Text, Size>,
}

data Link { first: Size, second: Size, has_stairs: Bool }

fn Network.new(db: State) -> Network {
  rows = db.junctions.all_by(it => it.name).to_list()
  var positions = Map<Text, Size>()
  for i, (id, _) in rows { positions[id] = i }

  var links = List<Link>(), link_positions = Map<Text, Size>()
  for (id, passage) in db.passages.all().to_list() {
    if passage.is_shut { continue }
    link_positions[id] = links.size
    links.push(Link {
      first: positions[passage.first.junction_id],
      second: positions[passage.second.junction_id],
      has_stairs: passage.has_stairs,
    })
  }

  ways_out = db.storefronts.all().values().filter(it => it.kind.leads_out())
  Network {
    names: rows.map(((_, junction)) => junction.name),
    doors: ways_out.map(it => positions[it.junction_id]),
    links,
    link_positions,
  }
}

fn Network.links_of(self, passage_ids: [Text]) -> List<Size> {
  passage_ids.filter_map(id => @link_positions.get(id))
}

fn Network.names_where(self, is_wanted: fn(Size) -> Bool) -> List<Text> {
  var found = List<Text>()
  for i, name in @names {
    if is_wanted(i) { found.push(name) }
  }

  found
}

// `before` and `after` say whether each link is closed.
fn Network.newly_cut_off(self, before: [Bool], after: [Bool], is_step_free: Bool) -> List<Size> {
  still = @has_way_out(after, is_step_free)
  var found = List<Size>()
  for junction, had in @has_way_out(before, is_step_free) {
    if had and not still[junction] { found.push(junction) }
  }

  found
}

// Whether each junction leads to an exit or a station.
fn Network.has_way_out(self, is_closed: [Bool], is_step_free: Bool) -> List<Bool> {
  // The outside counts as one more junction, which is joined to each that has a way to it.
  outside = @names.size
  var groups = graph.UnionFind.new()
  for door in @doors { _ = groups.union(outside, door) }
  for i, link in @links {
    if is_closed[i] or (is_step_free and link.has_stairs) { continue }
    _ = groups.union(link.first, link.second)
  }

  List.filled_by(outside, junction => groups.find(junction) == groups.find(outside))
}
