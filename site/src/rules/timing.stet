// The world moves in steps, which are all the same length.
pub const steps_a_second = 60
