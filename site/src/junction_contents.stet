// What's at one junction, for its panel beside the map.
import ../../src/junctions { Junction }
import ../../src/passages
import ../../src/storefronts
import ./junction_select { junction_name }
import ./storefront_dialogs { EditStorefront, NewStorefront }

pub view SignsHere(junction_id: Str, all_junctions: [Junction]) {
  live all_passages = Server.passages.list()

  <h3>"Signs seen from here"</h3>
  <ul class="list signs">
    for passage in @all_passages else [] {
      details = passage.details
      (near, far) = if details.first.junction_id == junction_id {
        (details.first, details.second)
      } else {
        (details.second, details.first)
      }
      if near.junction_id != junction_id { continue }
      <li>
        <div>
          <a href="/map/passages/{passage.id}">{near.sign}</a>
          <small>
            "{details.minutes} min to {junction_name(all_junctions, far.junction_id)}"
            if details.has_stairs { ", by stairs" }
          </small>
        </div>
      </li>
    }
  </ul>
  <a class="button" href="/map/new-passage?from={junction_id}">"Add a passage from here"</a>
}

pub view StorefrontsHere(junction_id: Str) {
  live all_storefronts = Server.storefronts.list()
  live here = (@all_storefronts else []).filter(it => it.details.junction_id == junction_id)
  var is_adding = false
  var editing_id: Text? = none

  <h3>"Storefronts"</h3>
  <ul class="list storefronts">
    for storefront in @here {
      <li>
        <button class="link" on.click={@editing_id = storefront.id}>
          {storefront.details.name}
        </button>
      </li>
    }
  </ul>
  <button on.click={@is_adding = true}>"Add a storefront here"</button>
  if @is_adding {
    <NewStorefront junction_id={junction_id} on.close={@is_adding = false}/>
  }
  if @here.first_where(it => it.id == @editing_id) is some(storefront) {
    <EditStorefront key={storefront.id} storefront={storefront} on.close={@editing_id = none}/>
  }
}
