import shading { direction, vec2 }

fn territory_near(x: F32, y: F32) -> territories.Territory {
  atlas.territory_at(vec2(x, y)) else panic("that's at sea")
}

fn can_reach(landscape: Landscape, from: Vec2, to: Vec2) -> Bool {
  goal = territory_near(to.x, to.y)
  landscape.land()
    .within_reach(territory_near(from.x, from.y), territories.count)
    .any(reach => reach.territory == goal)
}

const west: Vec2 = vec2(25, 70)
const east: Vec2 = vec2(155, 70)

fn divided() -> Landscape {
  var landscape = Landscape()
  landscape.plant_hedge(vec2(90, 0), vec2(90, 138))
  landscape
}

test "any stroke from coast to coast makes a hedge with no holes" (bends: [(u8, u8); 4]) {
  var landscape = Landscape(), from = vec2(90, -5)
  for (x, y) in bends {
    to = vec2(50 + F32(x) / 3.2, F32(y) / 2)
    landscape.plant_hedge(from, to)
    from = to
  }

  landscape.plant_hedge(from, vec2(90, 145))
  expect not can_reach(landscape, west, east)
  expect can_reach(landscape, west, vec2(30, 110))
}

test "a ring of hedge shuts birds in" {
  var landscape = Landscape()
  around = List.filled_by(23, k => vec2(90, 70) + direction(F32(k) * 0.3) * 20)
  for k in 1..around.size { landscape.plant_hedge(around[k - 1], around[k]) }
  expect not can_reach(landscape, vec2(90, 70), west)
  expect can_reach(landscape, west, east)
}

test "a gap lets birds through, until it's mended" {
  var landscape = divided()
  (start, end) = atlas.ends_of(landscape.hedges.keys()[10])
  landscape.cut_gap(start.mix(end, 0.5), start.mix(end, 0.5))
  expect can_reach(landscape, west, east)
  expect landscape.hedges.size == divided().hedges.size - 1

  landscape.plant_near(start.mix(end, 0.5))
  expect not can_reach(landscape, west, east)
}

test "a road makes a gap in a hedge, whichever came first" {
  var road_last = divided(), road_first = Landscape()
  road_last.lay_road([west, east])
  road_first.lay_road([west, east])
  road_first.plant_hedge(vec2(90, 0), vec2(90, 138))
  expect can_reach(road_last, west, east)
  expect road_first.hedges == road_last.hedges
}

test "a road is noisy nearby, and goes quiet where it's dug up" {
  var landscape = Landscape()
  landscape.lay_road([west, east])
  (middle, side, far) = (territory_near(90, 70), territory_near(40, 70), territory_near(90, 45))
  expect [middle, side, far].map(it => landscape.land().noisy.has(it)) == [true, true, false]

  landscape.cut_gap(vec2(70, 70), vec2(110, 70))
  expect [middle, side, far].map(it => landscape.land().noisy.has(it)) == [false, true, false]
  expect landscape.roads.size == 2
}

test "a road is the same whether it's laid at once or carried on bit by bit" (
  bends: [(u8, u8); 4],
) {
  route = bends.map(((x, y)) => vec2(F32(x), F32(y)) / 255 * atlas.size)
  var at_once = divided(), bit_by_bit = divided()
  at_once.lay_road([west, east] + route)
  bit_by_bit.lay_road([west, east])
  for goal in route { bit_by_bit.extend_road(goal) }
  expect at_once == bit_by_bit
}

test "a road that goes nowhere makes no noise" {
  var landscape = Landscape()
  landscape.lay_road([west])
  expect landscape.land().noisy.size == 0
}

test "birds step aside for a road, and go home when it's gone" {
  var landscape = Landscape()
  landscape.lay_road([west, east])
  expect landscape.perches != Landscape().perches
  expect landscape.perches.all(perch => distance_to_line(perch, west, east - vec2(2, 0)) > 3)

  landscape.cut_gap(west, east)
  expect landscape.perches == Landscape().perches
}

test "a road doesn't push an owner out of its territory" {
  var landscape = Landscape()
  landscape.lay_road([vec2(0, 85), vec2(180, 85)])
  expect atlas.territory_at(landscape.perches[144]) == 144
}

fn roads_through(ends: [((u8, u8), (u8, u8))]) -> Landscape {
  var landscape = Landscape()
  for (from, to) in ends {
    landscape.lay_road([
      vec2(F32(from.0), F32(from.1)) / 255 * atlas.size,
      vec2(F32(to.0), F32(to.1)) / 255 * atlas.size,
    ])
  }

  landscape
}

test "however the roads run, an owner sits well inside its own borders" (
  ends: [((u8, u8), (u8, u8)); 3],
) {
  for territory, perch in roads_through(ends).perches {
    corners = atlas.outline(territory)
    for k in 0..6 {
      expect (corners[(k + 1) % 6] - corners[k]).normalize_or_zero().cross(perch - corners[k]) > 1
    }
  }
}

// The tarmac reaches 1.35 from the middle of a road.
test "an owner only sits on a road if its territory has no room anywhere else" (
  ends: [((u8, u8), (u8, u8)); 3],
) {
  landscape = roads_through(ends)
  points = landscape.roads.flat_map(road => road.points)
  for territory, perch in landscape.perches {
    spots = atlas.outline(territory).flat_map(corner => {
      List.filled_by(7, tenths => atlas.home(territory).mix(corner, F32(tenths) / 10))
    })

    expect points.all(point => (point - perch).length() > 1.35)
      or spots.all(spot => points.any(point => (point - spot).length() < 3))
  }
}

test "the land is bare until it has a hedge or some tarmac" {
  var landscape = Landscape()
  landscape.lay_road([west, west + vec2(1, 0)])
  expect landscape.is_bare() and not divided().is_bare()
  landscape.lay_road([west, west + vec2(1, 0), east])
  expect not landscape.is_bare()
  landscape.cut_gap(west, east)
  expect landscape.is_bare()
}
