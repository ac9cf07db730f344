test "a territory is convex, has its home inside it, and is on the map" {
  territory = each(0..territories.count)
  corners = outline(territory)
  for k in 0..6 {
    (corner, next, after) = (corners[k], corners[(k + 1) % 6], corners[(k + 2) % 6])
    expect (next - corner).cross(after - next) > 0
    expect (next - corner).normalize_or_zero().cross(home(territory) - corner) > 2
    expect 0 < corner.x < size.x and 0 < corner.y < size.y
  }
}

test "a border's ends are corners of both its territories" {
  for border in territories.all_borders() {
    (start, end) = ends_of(border)
    expect outline(border.second).any(corner => (corner - start).length() < 0.001)
    expect outline(border.second).any(corner => (corner - end).length() < 0.001)
  }
}

test "a point is in the territory whose outline is around it, right up to the corners" {
  for territory in territories.all() {
    for corner in outline(territory) {
      expect territory_at(corner.mix(home(territory), 0.02)) == territory
    }
  }
}

test "a point from anywhere on the map can be kept inside a territory" (x: u8, y: u8) {
  point = vec2(F32(x), F32(y)) / 255 * size
  for territory in territories.all() {
    kept = kept_inside(territory, point, margin: 1)
    expect depth_in(territory, kept) > 0.999
    expect kept == point or depth_in(territory, point) < 1
  }
}

expect territory_at(home(77) + vec2(1, -1)) == 77
expect territory_at(vec2(0, 0)) is none
