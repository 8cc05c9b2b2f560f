// The staff's map of the mall.
import ../../src/junctions
import ./office_layout { OfficeLayout }

view MapScreen() at "/map" in OfficeLayout {
  live all_junctions = await Server.junctions.list()

  <title>"Map"</title>
  <h1>"Map"</h1>
  <ul class="list">
    for junction in @all_junctions { <li>{junction.details.name}</li> }
  </ul>
}
