// She's warned if she'd have no way out of her destination this soon after she arrives.
pub const warn_within = 1h
