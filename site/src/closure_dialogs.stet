// The dialogs in which staff plan a closure and edit one.
import calls
import editing { Draft }
import text_search
import widgets/combobox { Option }
import widgets/dialog
import ../../src/closures { Closure, ClosureDetails }
import ../../src/junctions
import ../../src/passages
import ./closure_labels { passage_labels, period_text }
import ./layout { Field }

pub view NewClosure(passage_id: Text? = none, on.close) {
  var draft = Draft<ClosureDetails>.blank().preset((edit new) => {
    if passage_id is some(id) { new.passage_ids.add().set(id) }
  })

  <dialog.Dialog aria-label="New closure" on.close={on.close()}>
    <h2>"New closure"</h2>
    <form
      edits={edit @draft}
      key={1}
      on.submit={
        _ = await Server.closures.add(form)
        form.reset()
        on.close()
      }
    >
      <ClosureFields draft={edit @draft}/>
      <footer>
        <button type="button" on.click={on.close()}>"Close"</button>
        <button class="primary">"Save closure"</button>
      </footer>
    </form>
  </dialog.Dialog>
}

pub view EditClosure(closure: Closure, on.close) {
  var draft = Draft.of(closure.details)
  live decision = calls.deciding_on(closure)

  <dialog.Dialog aria-label="Edit closure" on.close={on.close()}>
    <h2>"Edit closure"</h2>
    <form
      edits={edit @draft}
      key={closure.id}
      on.submit={
        await Server.closures.update(closure.id, form)
        on.close()
      }
    >
      <ClosureFields draft={edit @draft}/>
      <footer>
        <button
          type="button"
          class="ghost danger"
          on.click={
            is_sure = await dialog.confirm(
              "Cancel “{closure.details.reason}”?",
              detail: period_text(closure.details),
              accept: "Yes, cancel it",
              decline: "Keep it",
              is_destructive: true,
            )

            if is_sure { await Server.closures.cancel(@decision.seen) }
          }
        >
          "Cancel closure"
        </button>
        <button type="button" class="end" on.click={on.close()}>"Close"</button>
        <button class="primary">"Save closure"</button>
      </footer>
    </form>
  </dialog.Dialog>
}

const most_options = 50

view ClosureFields(edit draft: Draft<ClosureDetails>) {
  live all_junctions = Server.junctions.list()
  live all_passages = Server.passages.list()
  live labels = passage_labels(@all_passages else [], @all_junctions else [])
  live chosen_ids = @draft.passage_ids.map(it => Text(it.text()))
  var typed = ""
  live words = @typed.split(' ').list().map(word => Text(word))
  live matches = @labels
    .map((value, label) => Option { value, label })
    .filter(it => not @chosen_ids.has(it.value))
    .filter(it => @words.all(word => text_search.contains(it.label, word)))
    .sorted_by(it => it.label[..])

  fn choose(options: [Option]) {
    @draft.passage_ids.clear()
    for option in options { @draft.passage_ids.add().set(option.value) }
  }

  if @all_junctions is none or @all_passages is none { return }

  <div class="field">
    <label for="closure-passages">"Passages to close"</label>
    <combobox.MultiSelect
      id="closure-passages"
      placeholder="Type a junction or a sign"
      autofocus
      form-part={edit @draft.passage_ids}
      chosen={@chosen_ids.map(id => Option {
        value: id,
        label: @labels.get(id) else "Removed passage",
      })}
      options={@matches[..min(@matches.size, most_options)]}
      on.search={@typed = value}
      on.change={choose(value)}
    />
  </div>
  <Field label="Starts" type="datetime-local" value={edit @draft.starts} required/>
  <Field label="Ends" type="datetime-local" value={edit @draft.ends} required/>
  <Field label="Reason" value={edit @draft.reason} required autocomplete="off"/>
  <small class="muted">
    "The times are those on the mall's clocks. Only staff see the reason."
  </small>
}
