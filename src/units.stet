// The quantities that every other module counts in.

// The kernel's PID_MAX_LIMIT, which also bounds how many processes a family can have.
pub const max_pid = 4_194_304

// One pebibyte. It's far more than a machine has, and `max_pid` of them add up without overflow.
pub const max_kib = 1 << 40

pub type Pid = Int where 1 <= it <= max_pid

// An amount of memory in KiB, which is the unit that /proc uses.
pub type Kib = Int where 0 <= it <= max_kib

// A sum of such amounts.
pub type Total = Int where it >= 0

// How many workers in all the user may ask about.
pub type WorkerCount = Int where 1 <= it <= 1_000_000
