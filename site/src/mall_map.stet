// Draws the junctions and passages. Each is a link to its own panel.
import extra/zoomable { Zoom, Zoomable }
import ../../share/grid { Across, Down }
import ../../src/junctions { Junction }
import ../../src/passages { Closed, Passage }
import ./passage_status { Status, status_of }

pub data Spot { across: Across, down: Down }

// The room that's left round the grid, for the names of junctions at its edges.
const margin = 4
const full_width = grid.width + 2 * margin
const full_height = grid.height + 2 * margin

// `on.point` is given the spot of a click that's on neither a junction nor a passage.
pub view MallMap(
  all_junctions: [Junction],
  all_passages: [Passage],
  closed: Map<Text, Closed>,
  selected_id: Str,
  pin: Spot?,
  on.point: Spot,
) {
  live by_id = Map.of(all_junctions, junction => (junction.id, junction))
  var zoom = Zoom()

  // Marks and names grow more slowly than the map, so zooming in pulls a crowded corner apart.
  live mark_size = 1.0 / @zoom.scale.sqrt()

  <Zoomable label="Map of the mall" class="frame" zoom={edit @zoom}>
    <svg
      class="mall-map"
      style.--mark="{@mark_size}px"
      viewBox="{-margin} {-margin} {full_width} {full_height}"
    >
      <rect
        class="floor"
        role="presentation"
        x={-margin}
        y={-margin}
        width={full_width}
        height={full_height}
        on.click={on.point(spot_at(event.x / event.width, event.y / event.height))}
      />
      for i, passage in all_passages {
        first = @by_id.get(passage.details.first.junction_id) else continue
        second = @by_id.get(passage.details.second.junction_id) else continue
        <PassageLine
          passage={passage}
          ends={(first, second)}
          twins_before={all_passages[..i].count(other => has_same_ends(other, passage))}
          status={status_of(passage, closed)}
          is_selected={passage.id == selected_id}
        />
      }
      for junction in all_junctions {
        <JunctionDot junction={junction} is_selected={junction.id == selected_id}/>
      }
      if pin is some(spot) {
        <circle class="pin" cx={spot.across} cy={spot.down} r="1.8"/>
      }
    </svg>
  </Zoomable>
  <ul class="legend">
    <li><i></i>"Step-free"</li>
    <li><i class="stairs"></i>"Stairs"</li>
    <li><i class="closed"></i>"Closed now"</li>
    <li><i class="closure"></i>"Under a closure"</li>
    <li><i class="shut"></i>"Shut by staff"</li>
    <li>"Numbers are walking minutes."</li>
  </ul>
}

// `x` and `y` are shares of the drawing's width and height.
fn spot_at(x: F64, y: F64) -> Spot {
  Spot {
    across: (x * F64(full_width) - F64(margin)).round().to_int_clamped(0, grid.width),
    down: (y * F64(full_height) - F64(margin)).round().to_int_clamped(0, grid.height),
  }
}

fn has_same_ends(one: Passage, other: Passage) -> Bool {
  ends = [one.details.first.junction_id, one.details.second.junction_id]
  ends.has(other.details.first.junction_id) and ends.has(other.details.second.junction_id)
}

// A link at the top of a view would be taken for HTML, so this and PassageLine wrap theirs in a
// <g>.
view JunctionDot(junction: Junction, is_selected: Bool) {
  live details = junction.details

  <g class="junction" class.selected={is_selected}>
    <a href="/map/junctions/{junction.id}">
      <circle cx={@details.across} cy={@details.down} r="1.5"/>
      <text x={@details.across} y={@details.down} dy="-1.35em">{@details.name}</text>
    </a>
  </g>
}

view PassageLine(
  passage: Passage,
  ends: (Junction, Junction),
  twins_before: Int,
  status: Status,
  is_selected: Bool,
) {
  live from = ends.0.details
  live to = ends.1.details
  live middle = middle_of(ends, twins_before)
  live points = "{@from.across},{@from.down} {@middle.0},{@middle.1} {@to.across},{@to.down}"

  <g
    class="passage {status.name}"
    class.stairs={passage.details.has_stairs}
    class.selected={is_selected}
  >
    <a href="/map/passages/{passage.id}" aria-label="{@from.name} to {@to.name}">
      <polyline class="halo" points={@points}/>
      <polyline class="way" points={@points}/>
      <circle cx={@middle.0} cy={@middle.1} r="1.6"/>
      <text x={@middle.0} y={@middle.1} dy="0.36em">{passage.details.minutes}</text>
    </a>
  </g>
}

// Stairs and a lift often join the same two junctions, so each later one bends further aside.
fn middle_of(ends: (Junction, Junction), twins_before: Int) -> (F64, F64) {
  (from, to) = (ends.0.details, ends.1.details)
  (dx, dy) = (F64(to.across - from.across), F64(to.down - from.down))
  bend = 4.5 * F64(twins_before) / max(1.0, (dx * dx + dy * dy).sqrt())
  (F64(from.across) + dx / 2.0 - dy * bend, F64(from.down) + dy / 2.0 + dx * bend)
}
