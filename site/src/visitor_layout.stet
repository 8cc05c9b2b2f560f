// The frame round the visitor's screens, which are laid out for a phone in one hand.
import icons { Icon }
import notices { Notices }
import ./known_mall { known_mall }
import ./layout { Layout }
import ./server_time { KeepTime }
import ./signal { KeepInTouch }

pub view VisitorLayout(children: view()) in Layout {
  live mall = known_mall()

  <KeepTime/>
  <KeepInTouch/>
  <div class="visitor">
    <header>
      <a href="/"><span class="logo"><Icon name={icons.signpost}/></span>{@mall.name}</a>
      if signal.is_silent {
        <span class="no-signal"><Icon name={icons.wifi_off}/>"No signal"</span>
      }
    </header>
    // The second half of a double tap would land on the next screen, and could skip a sign or turn
    // off step-free.
    <main>
      <div role="presentation" on.click={if event.click_count > 1 { event.prevent_default() }}>
        children()
      </div>

      // Left to themselves, these would float over her sign or her buttons.
      <Notices class="notices"/>
      <Notices status class="notices"/>
    </main>
    <footer><a href="/office">"Staff and shopkeepers"</a></footer>
  </div>
}
