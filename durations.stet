// The limits of a Duration, which the prelude has no names for.

pub const max_micros = 1 << 60

// Arithmetic on Durations stops here, so past it a clock would stand still.
pub const longest_duration = max_micros * 1us

// A time or a wait in microseconds. The range spares its users most of their overflow checks,
// and has room for one value that comes after every real time.
pub type Micros = Int where 0 <= it <= max_micros + 1
