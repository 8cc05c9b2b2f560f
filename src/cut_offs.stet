// Tells staff, before they save a closure, which junctions it would leave with no way out.
import graph
import server/backend { Now, Staff }
import ./mall
import ./mall_clock { MallClock, Span }
import ./state { DateAndMinute, State }

// Each has junctions' names. One that would have no way out at all is only in the first.
pub data CutOff { no_way_out: List<Text>, no_step_free_way_out: List<Text> }

// `closure_id` is that of the closure which is being edited, if any.
export query by_closure(
  _: Staff,
  db: State,
  now: Now,
  closure_id: Text?,
  passage_ids: List<Text>,
  starts: DateAndMinute,
  ends: DateAndMinute,
) -> CutOff {
  clock = mall.clock(db, now)
  before = closed_by_others(db, closure_id, clock.span(starts, ends), clock)
  after = before.union(Set.of(passage_ids))
  no_way_out = newly_cut_off(db, before, after, is_step_free: false)
  no_step_free = newly_cut_off(db, before, after, is_step_free: true)
  CutOff { no_way_out, no_step_free_way_out: no_step_free.filter(it => not no_way_out.has(it)) }
}

// The passages of the other closures that overlap this span. One that has ended can't, since a
// closure whose start has passed only applies from when it's saved.
fn closed_by_others(db: State, own_id: Str?, span: Span, clock: MallClock) -> Set<Text> {
  var closed = Set<Text>()
  for (id, other) in db.closures.all().to_list() {
    Span { from, until } = clock.span(other.starts, other.ends)
    overlaps = max(clock.now, max(from, span.from)) < min(until, span.until)
    if overlaps and id != own_id { closed.extend(other.passage_ids) }
  }

  closed
}

fn newly_cut_off(db: State, before: Set<Text>, after: Set<Text>, is_step_free: Bool) -> List<Text> {
  still = with_way_out(db, after, is_step_free)
  with_way_out(db, before, is_step_free).into_list().filter(name => not still.has(name))
}

// The names of the junctions that lead to an exit or a station, whatever the hours, by the
// passages that are neither shut nor among `closed`.
fn with_way_out(db: State, closed: Set<Text>, is_step_free: Bool) -> Set<Text> {
  rows = db.junctions.all_by(it => it.name).to_list()
  var positions = Map<Text, Size>()
  for i, (id, _) in rows { positions[id] = i }

  // The outside counts as one more junction, which is joined to each that has a way to it.
  outside = rows.size
  var groups = graph.UnionFind.new()
  for storefront in db.storefronts.all().values() {
    if storefront.kind.leads_out() { _ = groups.union(outside, positions[storefront.junction_id]) }
  }

  for (id, passage) in db.passages.all().to_list() {
    if passage.is_shut or closed.has(id) or (is_step_free and passage.has_stairs) { continue }
    _ = groups.union(positions[passage.first.junction_id], positions[passage.second.junction_id])
  }

  var names = Set<Text>()
  for i, (_, junction) in rows {
    if groups.find(i) == groups.find(outside) { _ = names.add(junction.name) }
  }

  names
}
