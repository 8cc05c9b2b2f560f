// The panel beside the map while nothing is selected.
import locale
import ../../src/junctions
import ../../src/sample
import ./map_layout { MapLayout }

view MapOverview() at "/map" in MapLayout {
  live all_junctions = await Server.junctions.list()

  if @all_junctions.is_empty() {
    <h2>"Start your map"</h2>
    <p>"Add the junctions first, then the passages between them, and then the storefronts."</p>
    <a class="button primary" href="/map/new-junction">"Add the first junction"</a>
    <button on.click={await Server.sample.load(locale.zone_name() else "UTC")}>
      "Load a sample mall"
    </button>
  } else {
    <p class="muted">"Choose a junction or a passage to change it."</p>
  }
}
