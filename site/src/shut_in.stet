// What a visitor is told when she has no way out.
import icons { Icon }
import ../../share/needs { Needs }

pub view ShutInHere(needs: Needs) {
  <Notice>
    <strong>"You have no way out from here."</strong>
    " There's no {route_noun(needs)} to any exit or station. Please ask the mall's staff for help."
  </Notice>
}

fn route_noun(needs: Needs) -> Str { if needs.is_step_free { "step-free route" } else { "route" } }

view Notice(children: view()) {
  <div class="alert danger shut-in"><Icon name={icons.door_closed}/><p>children()</p></div>
}
