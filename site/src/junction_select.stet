// Choosing and naming a junction, in the staff's forms and tables.
import editing { Draft }
import ../../src/junctions { Junction }

pub view JunctionSelect(label: Str, edit chosen: Draft<Text>, all_junctions: [Junction]) {
  <div>
    <label>
      {label}
      <select value={edit @chosen} required>
        <option value="">"Choose a junction"</option>
        for junction in all_junctions {
          <option value={junction.id}>{junction.details.name}</option>
        }
      </select>
    </label>
  </div>
}

// It's blank for the moment when one query has a new junction and another doesn't yet.
pub fn junction_name(all_junctions: [Junction], id: Str) -> Text {
  all_junctions.first_where(junction => junction.id == id)?.details.name else ""
}
