// The staff's map is drawn on a grid. A junction's place on it has no effect on any route.

pub const width = 100
pub const height = 70

pub type Across = Int where 0 <= it <= width, "Enter a number from 0 to 100."
pub type Down = Int where 0 <= it <= height, "Enter a number from 0 to 70."
