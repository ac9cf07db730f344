// The world that a visitor first sees. It has already run for long enough to have dialects.
import shading { Vec2, vec2 }
import ../history/history { History }
import ../rules/calendar { days_per_year }
import ./landscape { Landscape }

// This seed happens to give each corner of the map a different color.
const seed = 155
const years_gone_by = 60

const hedgerows: List<List<Vec2>> = [
  [vec2(66, 0), vec2(62, 30), vec2(70, 52), vec2(40, 62), vec2(0, 58)],
  [vec2(70, 52), vec2(84, 72), vec2(76, 100), vec2(84, 138)],
  [vec2(84, 72), vec2(112, 62), vec2(126, 36), vec2(120, 0)],
]

const gaps: List<Vec2> = [vec2(78, 94)]

pub fn landscape() -> Landscape {
  var drawn = Landscape()
  for points in hedgerows {
    for k in 1..points.size { drawn.plant_hedge(points[k - 1], points[k]) }
  }

  for gap in gaps { drawn.cut_gap(gap - vec2(0, 3), gap + vec2(0, 3)) }

  drawn.lay_road(List.filled_by(101, k => highway(F32(k) / 100)))
  drawn
}

// The road curves across the southeast corner.
fn highway(along: F32) -> Vec2 {
  vec2(116, 129).mix(vec2(170, 62), along) + vec2(-7, -6) * (along * 5).sin()
}

pub fn history() -> History {
  var opening = History(seed, landscape())
  for _ in 0..years_gone_by * days_per_year { opening.step() }
  opening
}
