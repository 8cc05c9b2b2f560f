// What a visitor is told when she has no way out, or won't have one from her destination.
import icons { Icon }
import ../../share/getting_out { Warning }
import ../../share/needs { Needs }
import ../../share/time_text { clock_text }
import ../../src/guide { Place }

// Each <bdi> keeps a name that's written from right to left from reordering the time after it.
pub view ShutInWarning(warning: Warning?, destination: Place, needs: Needs) {
  told = warning else return

  <Notice>
    <small>"Getting out afterwards"</small>
    match told {
      :no_way_out => {
        <strong>"You won't be able to get out from " <bdi>{destination.name}</bdi> "."</strong>
        " There'll be no {route_noun(needs)} from it to any exit or station."
      }
      :leave_before(at) => {
        <strong>
          "Leave " <bdi>{destination.name}</bdi> " before {clock_text(at)}, or you'll be shut in."
        </strong>
        " From then, it has no {route_noun(needs)} to any exit or station."
      }
    }
  </Notice>
}

pub view ShutInHere(needs: Needs) {
  <Notice>
    <strong>"You have no way out from here."</strong>
    " There's no {route_noun(needs)} to any exit or station. Please ask the mall's staff for help."
  </Notice>
}

fn route_noun(needs: Needs) -> Str {
  if needs.is_step_free { "step-free route" } else { "route" }
}

view Notice(children: view()) {
  <div class="alert danger shut-in"><Icon name={icons.door_closed}/><p>children()</p></div>
}
