// The moment that a frame shows.
import ../rules/calendar { Day }

// `day` is the world's, with the part of it that has gone by. `seconds` stops for a pause, but
// never hurries, so that songs can still be read and touched while the years fly past.
pub data Time { day: F64, seconds: F64 }

// How far along something is that began on a day, from 0.0 to 1.0.
pub fn Time.progress(self, began: Day, days: Size) -> F32 {
  F32(((@day - F64(began)) / F64(days)).clamp(0, 1))
}

// Goes from 0.0 to 1.0 once in each period, and starts again.
pub fn Time.cycle(self, period_seconds: F64, offset: F64 = 0) -> F32 {
  turns = @seconds / period_seconds + offset
  F32(turns - turns.floor())
}
