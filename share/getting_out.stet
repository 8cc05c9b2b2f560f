// The rule for warning her that she'd be shut in. The server goes by it, and so does her phone.
import time { TimeOfDay }

const warn_within = 1h

// When she'd first have no way out. The mall's clocks then show `at`, and the server's `moment`.
pub data ShutIn { at: TimeOfDay, moment: Moment }

// Her destination will have no way out when she arrives, or from some time soon after.
pub type Warning = no_way_out | leave_before(TimeOfDay)

pub fn warning_for(arrival: Moment, shut_in: ShutIn?) -> Warning? {
  first = try shut_in
  if first.moment - arrival > warn_within { return none }
  if first.moment > arrival { :leave_before(first.at) } else { :no_way_out }
}
