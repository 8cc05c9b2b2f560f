// The panel beside the map while nothing is selected.
import locale
import ../../src/junctions
import ../../src/passages
import ../../src/sample
import ../../src/storefronts
import ./map_layout { MapLayout }
import ./survey

view MapOverview() at "/map" in MapLayout {
  live all_junctions = await Server.junctions.list()
  live all_passages = await Server.passages.list()
  live all_storefronts = await Server.storefronts.list()
  live findings = survey.findings(@all_junctions, @all_passages, @all_storefronts)

  if @all_junctions.is_empty() {
    <h2>"Start your map"</h2>
    <p>"Add the junctions first, then the passages between them, and then the storefronts."</p>
    <a class="button primary" href="/map/new-junction">"Add the first junction"</a>
    <button on.click={await Server.sample.load(locale.zone_name() else "UTC")}>
      "Load a sample mall"
    </button>
  } else {
    <dl class="counts">
      <div><dt>"Junctions"</dt><dd>{@all_junctions.size}</dd></div>
      <div><dt>"Passages"</dt><dd>{@all_passages.size}</dd></div>
      <div><dt>"Storefronts"</dt><dd>{@all_storefronts.size}</dd></div>
    </dl>
    if @findings.is_empty() {
      <p class="alert success">
        "Every junction has a storefront, and can be reached without stairs while its passages are open."
      </p>
    } else {
      <h2>"Needs attention"</h2>
      <ul class="list findings">
        for finding in @findings key finding.junction.id {
          <li>
            <div>
              <a href="/map/junctions/{finding.junction.id}">{finding.junction.details.name}</a>
              <small>{finding.problem.advice}</small>
            </div>
          </li>
        }
      </ul>
    }
    <p class="muted">"Choose a junction or a passage on the map to change it."</p>
  }
}
