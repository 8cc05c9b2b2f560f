// Staff set the mall's name, and the time zone that its hours and closures go by.
import editing { Draft }
import router
import text_search
import widgets/combobox { Option }
import widgets/toasts
import ../../share/time_text { clock_text }
import ../../src/account
import ../../src/mall
import ./layout { Field }
import ./office_layout { OfficeLayout }

view SettingsScreen() at "/settings" in OfficeLayout {
  live settings = await Server.mall.settings()
  live zones = await Server.mall.time_zones()
  live time_now = await Server.mall.time_now()
  live is_admin = await Server.account.is_admin()
  var draft = Draft.of(@settings)
  var typed = ""
  live matches =
    @zones.map(it => zone_option(it)).filter(it => text_search.contains(it.label, @typed))

  <title>"Settings"</title>
  <h1>"Settings"</h1>
  <form
    class="card form-card"
    edits={edit @draft}
    key={1}
    on.submit={
      await Server.mall.update(form)
      toasts.show("The settings are saved.", kind: :success)
    }
  >
    <Field label="Mall's name" value={edit @draft.name} required/>
    <div class="field">
      <label for="time-zone">"Time zone"</label>
      <combobox.SelectField
        id="time-zone"
        placeholder="Type a city, such as Tokyo"
        value={edit @draft.time_zone}
        options={@matches[..min(@matches.size, 50)]}
        saved={@settings.time_zone.map(it => zone_option(it))}
        on.search={@typed = value}
      />
      <small class="muted">
        if @settings.time_zone is none {
          "Choose one before you enter any closing times."
        } else {
          "Closing times go by this. The mall's clocks should now show {clock_text(@time_now)}."
        }
      </small>
    </div>
    <footer><button class="primary">"Save"</button></footer>
  </form>
  if @is_admin { <EmptyMapForm mall_name={@settings.name}/> }
}

view EmptyMapForm(mall_name: Str) {
  <form
    class="card form-card"
    data-never-store=""
    on.submit={
      await Server.mall.empty_map(form)
      router.push("/map")
    }
  >
    <hgroup>
      <h2>"Start again"</h2>
      <p>"This removes every junction, passage, closure and storefront, and can't be undone."</p>
    </hgroup>
    <Field label="Type “{mall_name}” to confirm" name="mall_name" required autocomplete="off"/>
    <footer><button class="danger">"Empty the map"</button></footer>
  </form>
}

fn zone_option(name: Str) -> Option { Option { value: name, label: name.replace("_", " ") } }
