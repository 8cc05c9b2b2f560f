// The panels beside the map that add a junction and edit one.
import calls
import editing { Draft }
import router
import widgets/dialog
import widgets/toasts
import ../../src/junctions { Junction, JunctionDetails }
import ./junction_contents { SignsHere, StorefrontsHere }
import ./layout { Field }
import ./map_layout { MapLayout, PanelHeading }

view NewJunction() at "/map/new-junction" in MapLayout {
  var draft = Draft<JunctionDetails>.blank()

  <PanelHeading title="New junction"/>
  <form
    edits={edit @draft}
    key={1}
    on.submit={
      id = await Server.junctions.add(form)
      form.reset()
      router.push("/map/junctions/{id}")
    }
  >
    <JunctionFields draft={edit @draft}/>
    <footer><button class="primary">"Add to the map"</button></footer>
  </form>
}

view JunctionPanel(id: Text) at "/map/junctions/{id}" in MapLayout {
  live all_junctions = await Server.junctions.list()

  if @all_junctions.first_where(it => it.id == id) is some(junction) {
    <PanelHeading title={junction.details.name}/>
    <JunctionEditor key={id} junction={junction}/>
    <SignsHere junction_id={id} all_junctions={@all_junctions}/>
    <StorefrontsHere junction_id={id}/>
  } else {
    <PanelHeading title="That junction has been removed"/>
  }
}

view JunctionEditor(junction: Junction) {
  var draft = Draft.of(junction.details)
  live decision = calls.deciding_on(junction)

  <form
    edits={edit @draft}
    key={junction.id}
    on.submit={
      await Server.junctions.update(junction.id, form)
      toasts.show("The junction is saved.", kind: :success)
    }
  >
    <JunctionFields draft={edit @draft}/>
    <footer>
      <button class="primary">"Save"</button>
      <button
        type="button"
        class="ghost danger end"
        on.click={
          question = "Remove {junction.details.name}?"
          if await dialog.confirm(question, accept: "Remove junction", is_destructive: true) {
            await Server.junctions.remove(@decision.seen)
            router.push("/map")
          }
        }
      >
        "Remove"
      </button>
    </footer>
  </form>
}

view JunctionFields(edit draft: Draft<JunctionDetails>) {
  task follow_pin {
    restart on map_layout.pin

    spot = map_layout.pin else return
    @draft.across.set(spot.across)
    @draft.down.set(spot.down)
  }

  <Field label="Name" value={edit @draft.name} required autocomplete="off"/>
  <div class="pair">
    <Field label="Across" type="number" value={edit @draft.across} required/>
    <Field label="Down" type="number" value={edit @draft.down} required/>
  </div>
  <small class="muted">"Click an empty spot on the map to put it there."</small>
}
