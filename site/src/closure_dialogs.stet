// The dialogs in which staff plan a closure and edit one.
import calls
import editing { Draft }
import text_search
import zone { LocalTime }
import widgets/combobox { Option }
import widgets/dialog
import ../../src/closures { Closure, ClosureDetails }
import ../../src/cut_offs { CutOff }
import ../../src/junctions
import ../../src/passages
import ./closure_labels { passage_labels, period_text }
import ./layout { Field }

pub view NewClosure(passage_id: Text? = none, on.close) {
  var draft = Draft<ClosureDetails>.blank().preset((edit new) => {
    if passage_id is some(id) { new.passage_ids.add().set(id) }
  })

  <dialog.Dialog aria-label="New closure" on.close={on.close()}>
    <h2>"New closure"</h2>
    <form
      edits={edit @draft}
      key={1}
      on.submit={
        _ = await Server.closures.add(form)
        form.reset()
        on.close()
      }
    >
      <ClosureFields draft={edit @draft}/>
      <ReviewAndSave closure_id={none} draft={@draft}>
        <button type="button" on.click={on.close()}>"Close"</button>
      </ReviewAndSave>
    </form>
  </dialog.Dialog>
}

pub view EditClosure(closure: Closure, on.close) {
  var draft = Draft.of(closure.details)
  live decision = calls.deciding_on(closure)

  <dialog.Dialog aria-label="Edit closure" on.close={on.close()}>
    <h2>"Edit closure"</h2>
    <form
      edits={edit @draft}
      key={closure.id}
      on.submit={
        await Server.closures.update(closure.id, form)
        on.close()
      }
    >
      <ClosureFields draft={edit @draft}/>
      <ReviewAndSave closure_id={closure.id} draft={@draft}>
        <button
          type="button"
          class="ghost danger"
          on.click={
            is_sure = await dialog.confirm(
              "Cancel “{closure.details.reason}”?",
              detail: period_text(closure.details),
              accept: "Yes, cancel it",
              decline: "Keep it",
              is_destructive: true,
            )

            if is_sure { await Server.closures.cancel(@decision.seen) }
          }
        >
          "Cancel closure"
        </button>
        <button type="button" class="end" on.click={on.close()}>"Close"</button>
      </ReviewAndSave>
    </form>
  </dialog.Dialog>
}

const most_options = 50

view ClosureFields(edit draft: Draft<ClosureDetails>) {
  live all_junctions = Server.junctions.list()
  live all_passages = Server.passages.list()
  live labels = passage_labels(@all_passages else [], @all_junctions else [])
  live chosen_ids = @draft.passage_ids.map(it => Text(it.text()))
  var typed = ""
  live words = @typed.split(' ').list().map(word => Text(word))
  live matches = @labels
    .map((value, label) => Option { value, label })
    .filter(it => not @chosen_ids.has(it.value))
    .filter(it => @words.all(word => text_search.contains(it.label, word)))
    .sorted_by(it => it.label[..])

  fn choose(options: [Option]) {
    @draft.passage_ids.clear()
    for option in options { @draft.passage_ids.add().set(option.value) }
  }

  if @all_junctions is none or @all_passages is none { return }

  <div class="field">
    <label for="closure-passages">"Passages to close"</label>
    <combobox.MultiSelect
      id="closure-passages"
      placeholder="Type a junction or a sign"
      autofocus
      form-part={edit @draft.passage_ids}
      chosen={@chosen_ids.map(id => Option {
        value: id,
        label: @labels.get(id) else "Removed passage",
      })}
      options={@matches[..min(@matches.size, most_options)]}
      on.search={@typed = value}
      on.change={choose(value)}
    />
  </div>
  <Field label="Starts" type="datetime-local" value={edit @draft.starts} required/>
  <Field label="Ends" type="datetime-local" value={edit @draft.ends} required/>
  <Field label="Reason" value={edit @draft.reason} required autocomplete="off"/>
  <small class="muted">"Times go by the mall's clocks. Only staff see the reason."</small>
}

// The form's foot. Once its passages and times are in, it can't be saved until staff have been
// shown what it would cut off. The children are its other buttons.
view ReviewAndSave(closure_id: Text?, draft: Draft<ClosureDetails>, children: view()) {
  match (draft.passage_ids.value(), draft.starts.value(), draft.ends.value()) {
    (some(passage_ids), some(starts), some(ends)) => {
      <Review closure_id={closure_id} passage_ids={passage_ids} starts={starts} ends={ends}>
        children()
      </Review>
    }
    else => <footer>children()<button class="primary">"Save closure"</button></footer>
  }
}

view Review(
  closure_id: Text?,
  passage_ids: List<Text>,
  starts: LocalTime,
  ends: LocalTime,
  children: view(),
) {
  live cut_off = Server.cut_offs.by_closure(closure_id, passage_ids, starts, ends)

  <div class="stack cut-off" role="status">
    if @cut_off is some(found) {
      <CutOffJunctions cut_off={found}/>
    } else {
      <p class="muted">{@cut_off.failure?.message else "Checking the ways out…"}</p>
    }
  </div>
  <footer>
    children()
    <button class="primary" disabled={@cut_off is none}>"Save closure"</button>
  </footer>
}

view CutOffJunctions(cut_off: CutOff) {
  CutOff { no_way_out, no_step_free_way_out } = cut_off

  if not no_way_out.is_empty() {
    <p class="alert danger">"This would leave no way out from: {no_way_out.join(", ")}."</p>
  }
  if not no_step_free_way_out.is_empty() {
    <p class="alert warning">
      "This would leave no step-free way out from: {no_step_free_way_out.join(", ")}."
    </p>
  }
  if no_way_out.is_empty() and no_step_free_way_out.is_empty() {
    <p class="alert success">"This cuts off no junction that isn't cut off already."</p>
  }
}
