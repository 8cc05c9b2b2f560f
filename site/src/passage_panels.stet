// The panels beside the map that add a passage and edit one.
import calls
import editing { Draft }
import router
import widgets/dialog
import widgets/toasts
import ../../src/closures
import ../../src/junctions { Junction }
import ../../src/passages { EndDetails, Passage, PassageDetails }
import ./closure_dialogs { EditClosure, NewClosure }
import ./closure_labels { period_text }
import ./junction_select { JunctionSelect, junction_name }
import ./layout { Field }
import ./map_layout { MapLayout, PanelHeading }
import ./passage_status { ShutButton, StatusBadge, status_of }
import ./week_fields { WeekFields }

view NewPassage(from: Text? = none) at "/map/new-passage" in MapLayout {
  live all_junctions = await Server.junctions.list()
  var draft = Draft<PassageDetails>.blank().preset((edit new) => {
    new.hours.set(:always_open)
    if from is some(junction_id) { new.first.junction_id.set(junction_id) }
  })

  <PanelHeading title="New passage"/>
  <form
    edits={edit @draft}
    key={from else ""}
    on.submit={
      id = await Server.passages.add(form)
      form.reset()
      router.push("/map/passages/{id}")
    }
  >
    <PassageFields draft={edit @draft} all_junctions={@all_junctions}/>
    <footer><button class="primary">"Add to the map"</button></footer>
  </form>
}

view PassagePanel(id: Text) at "/map/passages/{id}" in MapLayout {
  live all_junctions = await Server.junctions.list()
  live all_passages = await Server.passages.list()
  live closed = await Server.passages.closed_now()

  if @all_passages.first_where(it => it.id == id) is some(passage) {
    first = junction_name(@all_junctions, passage.details.first.junction_id)
    second = junction_name(@all_junctions, passage.details.second.junction_id)
    <PanelHeading title="{first} – {second}"/>
    <div class="row">
      <StatusBadge status={status_of(passage, @closed)}/>
      <ShutButton key={id} passage={passage} class="small end"/>
    </div>
    <PassageClosures key={id} passage_id={id}/>
    <PassageEditor key={id} passage={passage} all_junctions={@all_junctions}/>
  } else {
    <PanelHeading title="That passage has been removed"/>
  }
}

view PassageClosures(passage_id: Str) {
  live all_closures = Server.closures.list()
  live own = (@all_closures else []).filter(it => it.details.passage_ids.has(passage_id))
  var is_adding = false
  var editing_id: Text? = none

  <ul class="list closures" aria-label="Closures">
    for closure in @own {
      <li>
        <div>
          <button class="link wraps" on.click={@editing_id = closure.id}>
            {closure.details.reason}
          </button>
          <small>{period_text(closure.details)}</small>
        </div>
      </li>
    }
  </ul>
  <button on.click={@is_adding = true}>"Plan a closure"</button>
  if @is_adding {
    <NewClosure passage_id={Text(passage_id)} on.close={@is_adding = false}/>
  }
  if @own.first_where(it => it.id == @editing_id) is some(closure) {
    <EditClosure key={closure.id} closure={closure} on.close={@editing_id = none}/>
  }
}

view PassageEditor(passage: Passage, all_junctions: [Junction]) {
  var draft = Draft.of(passage.details)
  live decision = calls.deciding_on(passage)

  <form
    edits={edit @draft}
    key={passage.id}
    on.submit={
      await Server.passages.update(passage.id, form)
      toasts.show("The passage is saved.", kind: :success)
    }
  >
    <PassageFields draft={edit @draft} all_junctions={all_junctions}/>
    <footer>
      <button class="primary">"Save"</button>
      <button
        type="button"
        class="ghost danger end"
        on.click={
          is_sure = await dialog.confirm(
            "Remove this passage?",
            detail: "If it will open again, shut it instead.",
            accept: "Remove passage",
            is_destructive: true,
          )

          if is_sure {
            await Server.passages.remove(@decision.seen)
            router.push("/map")
          }
        }
      >
        "Remove"
      </button>
    </footer>
  </form>
}

view PassageFields(edit draft: Draft<PassageDetails>, all_junctions: [Junction]) {
  <EndFields label="From" end={edit @draft.first} all_junctions={all_junctions}/>
  <EndFields label="To" end={edit @draft.second} all_junctions={all_junctions}/>
  <Field label="Walking minutes" type="number" value={edit @draft.minutes} required/>
  <label>
    <input type="checkbox" checked={edit @draft.has_stairs}/> "Has stairs or an escalator"
  </label>
  <WeekFields week={edit @draft.hours}/>
}

view EndFields(label: Str, edit end: Draft<EndDetails>, all_junctions: [Junction]) {
  live name = all_junctions.first_where(it => it.id == @end.junction_id.text())?.details.name

  <div class="stack passage-end">
    <JunctionSelect label={label} chosen={edit @end.junction_id} all_junctions={all_junctions}/>
    <Field
      label="Sign seen from {@name else "there"}"
      value={edit @end.sign}
      required
      autocomplete="off"
    />
  </div>
}
