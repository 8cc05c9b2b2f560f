// A shopkeeper keeps their own storefronts up to date.
import editing { Draft }
import widgets/toasts
import ../../src/guide { Place }
import ../../src/storefronts { OwnStorefront }
import ./layout { Field }
import ./office_layout { OfficeLayout }
import ./place_picker { PlaceLabel }

view ShopkeeperScreen() at "/my-storefronts" in OfficeLayout {
  live mine = await Server.storefronts.mine()

  <title>"My storefronts"</title>
  <hgroup>
    <h1>"My storefronts"</h1>
    <p>
      "Lost visitors find their way by what they can see, so keep these the same as your shopfront."
    </p>
  </hgroup>
  if @mine.is_empty() {
    <p class="empty">"You have no storefronts yet. Ask the mall's staff to add yours."</p>
  }
  for storefront in @mine { <FrontEditor storefront={storefront}/> }
}

view FrontEditor(storefront: OwnStorefront) {
  var draft = Draft.of(storefront.front)
  live preview = Place {
    id: storefront.id,
    name: @draft.name.text(),
    looks: @draft.looks.text(),
    kind: storefront.kind,
    junction_id: "",
  }

  <div class="card front">
    <form
      edits={edit @draft}
      key={storefront.id}
      on.submit={
        await Server.storefronts.update_front(storefront.id, form)
        toasts.show("Saved. Visitors can see it now.", kind: :success)
      }
    >
      <hgroup><h2>{storefront.front.name}</h2><p>"At {storefront.junction_name}"</p></hgroup>
      <Field label="Name on the storefront" value={edit @draft.name} required autocomplete="off"/>
      <Field
        label="What it looks like"
        value={edit @draft.looks}
        placeholder="Striped orange awning"
      />
      <footer><button class="primary">"Save"</button></footer>
    </form>
    <div class="preview">
      <h3>"How visitors see it"</h3>
      <div class="card"><PlaceLabel place={@preview}/></div>
      <h3>"Links to share"</h3>
      <a href="/to/{storefront.id}">"Directions to your door"</a>
      <a href="/from/{storefront.id}">"Directions from your door"</a>
    </div>
  </div>
}
