import ../map/landscape { Landscape }

test "a young bird stands inside its own territory, even if a road has moved the perch" (
  from: (u8, u8),
  to: (u8, u8),
  ring: u16,
) {
  var landscape = Landscape()
  landscape.begin_road(vec2(F32(from.0), F32(from.1)) / 255 * atlas.size)
  landscape.extend_road(vec2(F32(to.0), F32(to.1)) / 255 * atlas.size)
  for territory in territories.all() {
    bird = Youngster(ring + territory, territory, 0)
    at = youngster(bird, landscape.perches, Time { day: 10, seconds: 0 }).at
    corners = atlas.outline(territory)
    for k in 0..6 {
      expect (corners[(k + 1) % 6] - corners[k]).normalize_or_zero().cross(at - corners[k]) > 0.8
    }
  }
}
