// Whether people can create their own accounts. Visitors need none, and staff invite everyone else.
pub const anyone_may_join = false
