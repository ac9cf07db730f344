// The world moves on a day at a time.
pub type Day = Size

pub const days_per_year = 100

pub fn year_of(day: Day) -> Int { day / days_per_year + 1 }
