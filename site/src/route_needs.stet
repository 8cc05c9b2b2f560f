// A visitor's needs are kept both on her device and in the address, and one is on if either says
// so. The address takes them through a shared link, and the device through Back or a new walk.
import icons { Icon }
import json { Json }
import storage
import ../../share/needs { Needs }

data Remembered { is_step_free: Bool = false, has_extra_time: Bool = false }
Remembered is Json

live remembered = storage.slot("needs", Remembered {}, area: :device, shows_notice: false)

// The parameters are what the address says.
pub fn current(step_free: Bool, extra_time: Bool) -> Needs {
  Needs {
    is_step_free: step_free or @remembered.value.is_step_free,
    has_extra_time: extra_time or @remembered.value.has_extra_time,
  }
}

pub fn walk_address(destination_id: Str, here: Str, needs: Needs, is_lost: Bool = false) -> Href {
  Needs { is_step_free, has_extra_time } = needs
  "/to/{destination_id}?here={here}&step_free={is_step_free}&extra_time={has_extra_time}&lost={is_lost}"
}

pub view NeedsSwitches(edit step_free: Bool, edit extra_time: Bool) {
  live needs = current(@step_free, @extra_time)

  fn choose(is_step_free: Bool, has_extra_time: Bool) {
    @remembered.set(Remembered { is_step_free, has_extra_time })
    (@step_free, @extra_time) = (is_step_free, has_extra_time)
  }

  // A link, Back or another tab can leave a need in just one of the two places. It's copied to the
  // other, so that both her next walk and a link that she shares have it.
  task keep_in_both {
    restart on @needs, @step_free, @extra_time

    Needs { is_step_free, has_extra_time } = @needs
    if is_step_free or has_extra_time { choose(is_step_free, has_extra_time) }
  }

  <div class="needs">
    <label>
      <Icon name={icons.accessibility}/>
      <span>"Step-free"</span>
      <input
        type="checkbox"
        role="switch"
        checked={@needs.is_step_free}
        on.change={choose(checked, @needs.has_extra_time)}
      />
    </label>
    <label>
      <Icon name={icons.timer}/>
      <span>"Extra time"</span>
      <input
        type="checkbox"
        role="switch"
        checked={@needs.has_extra_time}
        on.change={choose(@needs.is_step_free, checked)}
      />
    </label>
  </div>
}
