// Times, as whole seconds since the start of 1970 in UTC.

pub const day = 86_400

// Up to the end of the year 9999.
pub type Time = Int where 0 <= it < 253_402_300_800

pub fn is_midnight(at: Time) -> Bool { at % day == 0 }

pub fn next_midnight(after: Time) -> Int { (after / day + 1) * day }
