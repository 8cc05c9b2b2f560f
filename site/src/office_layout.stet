// The frame round the screens that staff and shopkeepers sign in to.
import avatar { Avatar }
import icons { Icon }
import router
import ../../src/account
import ./layout { Layout }

pub view OfficeLayout(children: view()) in Layout {
  live name = await Server.account.my_name()
  live is_staff = await Server.account.is_staff()

  <div class="shell office">
    <header class="dark">
      <a class="brand" href="/"><Icon name={icons.signpost}/>"Sign by Sign"</a>
      <nav>
        if @is_staff {
          <a href="/map" aria-current={current("map")}><Icon name={icons.map}/>"Map"</a>
          <a href="/passages" aria-current={current("passages")}>
            <Icon name={icons.route}/>"Passages"
          </a>
          <a href="/closures" aria-current={current("closures")}>
            <Icon name={icons.calendar_x}/>"Closures"
          </a>
          <a href="/storefronts" aria-current={current("storefronts")}>
            <Icon name={icons.store}/>"Storefronts"
          </a>
          <a href="/people" aria-current={current("people")}><Icon name={icons.users}/>"People"</a>
          <a href="/settings" aria-current={current("settings")}>
            <Icon name={icons.settings}/>"Settings"
          </a>
        } else {
          <a href="/my-storefronts" aria-current={current("my-storefronts")}>
            <Icon name={icons.store}/>"My storefronts"
          </a>
          <a href="/"><Icon name={icons.compass}/>"Visitors' guide"</a>
        }
      </nav>
      <div class="row">
        <a class="row account-link" href="/account" aria-label="Your account">
          <Avatar name={@name}/>
          <span class="wide-only">{@name}</span>
        </a>
        <button class="ghost small" on.click={Server.sign_out("/office")}>"Sign out"</button>
      </div>
    </header>
    <main class="flow">children()</main>
  </div>
}

fn current(section: Str) -> Str? {
  if router.segments().first() == section { "page" } else { none }
}

// Signing in leads here, and this sends each person on to their own work.
view Office() at "/office" in OfficeLayout {
  live is_staff = await Server.account.is_staff()

  task go_on {
    router.replace(if @is_staff { "/map" } else { "/my-storefronts" })
  }
}
