// The staff's map, which stays in place while the panel beside it changes.
import icons { Icon }
import router
import ../../share/time_text { clock_text }
import ../../src/junctions
import ../../src/mall
import ../../src/passages
import ./mall_map { MallMap, Spot }
import ./office_layout { OfficeLayout }

// Where staff have last clicked, to place the junction that's in the panel.
pub var pin: Spot? = none

pub view MapLayout(children: view()) in OfficeLayout {
  live all_junctions = await Server.junctions.list()
  live all_passages = await Server.passages.list()
  live closed = await Server.passages.closed_now()
  live now = await Server.mall.time_now()

  task clear_pin {
    restart on router.url

    @pin = none
  }

  <title>"Map"</title>
  <header>
    <hgroup><h1>"Map"</h1><p>"It's {clock_text(@now)} in the mall."</p></hgroup>
    <a class="button" href="/map/new-junction"><Icon name={icons.plus}/>"Add junction"</a>
    <a class="button" href="/map/new-passage"><Icon name={icons.plus}/>"Add passage"</a>
  </header>
  <div class="workspace">
    <div class="drawing">
      <MallMap
        all_junctions={@all_junctions}
        all_passages={@all_passages}
        closed={@closed}
        selected_id={router.segments().last() else ""}
        pin={@pin}
        on.point={if is_placing_junction() { @pin = value }}
      />
    </div>
    <aside class="card stack">children()</aside>
  </div>
}

fn is_placing_junction() -> Bool { router.segments() is [_, "junctions" | "new-junction", ..] }

pub view PanelHeading(title: Str) {
  <div class="panel-heading">
    <h2>{title}</h2>
    <a class="button ghost icon" href="/map" aria-label="Close"><Icon name={icons.x}/></a>
  </div>
}
