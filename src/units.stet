// Quantities whose limits the command line checks, so that the rest of the program can rely on
// them.

pub type Percent = Int where 0 <= it <= 100
pub type Period = Duration where it >= 1ms, "must be at least 1ms"
