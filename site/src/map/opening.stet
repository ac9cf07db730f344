// The world that a visitor first sees. It has already run for long enough to have dialects.
import ../rules/calendar { days_per_year }
import ../rules/land { Land }
import ../rules/world { World }

const seed = 1
const years_gone_by = 60

pub fn world() -> World {
  var opening = World(seed, Land {})
  opening.run(years_gone_by * days_per_year)
  opening
}
