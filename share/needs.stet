// What a visitor asks of her route. Neither field has a default, so no call can forget one.
pub data Needs { is_step_free: Bool, has_extra_time: Bool }
