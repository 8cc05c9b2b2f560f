// The dialogs in which staff add a storefront and edit one.
import calls
import editing { Draft }
import widgets/dialog
import ../../share/kinds { Kind }
import ../../src/junctions
import ../../src/people
import ../../src/storefronts { Storefront, StorefrontDetails }
import ./junction_select { JunctionSelect }
import ./layout { Field }

pub view NewStorefront(junction_id: Str = "", on.close) {
  var draft = Draft<StorefrontDetails>.blank().preset((edit new) => {
    new.kind.set(:shop)
    if not junction_id.is_empty() { new.junction_id.set(junction_id) }
  })

  <dialog.Dialog aria-label="New storefront" on.close={on.close()}>
    <h2>"New storefront"</h2>
    <form
      edits={edit @draft}
      key={1}
      on.submit={
        _ = await Server.storefronts.add(form)
        form.reset()
        on.close()
      }
    >
      <StorefrontFields draft={edit @draft}/>
      <footer>
        <button type="button" on.click={on.close()}>"Cancel"</button>
        <button class="primary">"Add"</button>
      </footer>
    </form>
  </dialog.Dialog>
}

pub view EditStorefront(storefront: Storefront, on.close) {
  var draft = Draft.of(storefront.details)
  live decision = calls.deciding_on(storefront)

  <dialog.Dialog aria-label="Edit storefront" on.close={on.close()}>
    <h2>"Edit storefront"</h2>
    <form
      edits={edit @draft}
      key={storefront.id}
      on.submit={
        await Server.storefronts.update(storefront.id, form)
        on.close()
      }
    >
      <StorefrontFields draft={edit @draft}/>
      <footer>
        <button
          type="button"
          class="ghost danger"
          on.click={
            question = "Remove {storefront.details.name}?"
            if await dialog.confirm(question, accept: "Remove storefront", is_destructive: true) {
              await Server.storefronts.remove(@decision.seen)
            }
          }
        >
          "Remove"
        </button>
        <button type="button" class="end" on.click={on.close()}>"Cancel"</button>
        <button class="primary">"Save"</button>
      </footer>
    </form>
  </dialog.Dialog>
}

view StorefrontFields(edit draft: Draft<StorefrontDetails>) {
  live junction_list = Server.junctions.list()
  live people_list = Server.people.list()

  all_junctions = @junction_list else return
  everyone = @people_list else return

  <Field
    label="Name on the storefront"
    value={edit @draft.name}
    required
    autocomplete="off"
    autofocus
  />
  <Field label="What it looks like" value={edit @draft.looks} placeholder="Striped orange awning"/>
  <div class="pair">
    <label>
      "Kind"
      <select value={edit @draft.kind}>
        for kind in Kind.all { <option value={kind.name}>{kind.label}</option> }
      </select>
    </label>
    <JunctionSelect
      label="Junction"
      chosen={edit @draft.junction_id}
      all_junctions={all_junctions}
    />
  </div>
  if Kind.from_name(@draft.kind.text()) is some(chosen) and chosen.leads_out() {
    <p class="alert" role="status">
      "An exit or a station has no stairs or hours of its own. "
      "Any stairs or shutter before it must be drawn as a passage."
    </p>
  }
  <div>
    <label>
      "Shopkeeper"
      <select value={edit @draft.keeper_id}>
        <option value="">"Nobody"</option>
        for person in everyone {
          <option value={person.id}>"{person.name} ({person.email})"</option>
        }
      </select>
    </label>
  </div>
}
