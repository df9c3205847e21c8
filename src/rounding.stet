// A computed value goes through this before it's compared with a threshold, so that a float's error
// doesn't tip a tie. Otherwise 0.6 and 0.3 would add up to less than 0.9.
pub fn without_float_error(value: F64) -> F64 { value.round_to(9) }
