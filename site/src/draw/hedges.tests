import ../map/opening
import ../rules/territories

fn is_under_a_bush(place: Vec2, all: [Bush]) -> Bool {
  all.any(bush => bush.color_at(place, 0.01)?.a == 1)
}

test "bushes stand all along each hedged border, and in the middle of no other" {
  planted = opening.landscape().hedges
  all = bushes(planted)
  for border in territories.all_borders() {
    (start, end) = atlas.ends_of(border)
    expect is_under_a_bush(start.mix(end, 0.5), all) == planted.has(border)
    if not planted.has(border) { continue }
    for tenths in 1..10 {
      expect is_under_a_bush(start.mix(end, F32(tenths) / 10), all)
    }
  }
}
