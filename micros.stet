// Times as plain microseconds. Their ranges let the hot loops add them without testing for
// overflow.

// No Duration is longer.
pub const end_of_time = 1 << 60

pub type Micros = Int where 0 <= it <= end_of_time
