import ./easel { is_about, painted_at }

// Which are painted of its middle, its top right, its bottom right and a point high above it.
fn outline_of(shape: Shape) -> List<Bool> {
  glyph = Glyph.of(Syllable { shape, pitch: :green }, vec2(0, 0), 1)
  [vec2(0, 0), vec2(0.55, -0.55), vec2(0.72, 0.72), vec2(0, -1.07)].map(
    place => is_about(painted_at([glyph], place), palette.pitch_color(:green))
  )
}

test "the five shapes are a circle, a triangle, a square, a diamond and a crescent" {
  expect outline_of(:whistle) == [true, true, false, false]
  expect outline_of(:trill) == [true, false, true, false]
  expect outline_of(:buzz) == [true, true, true, false]
  expect outline_of(:chirp) == [true, false, false, true]
  expect outline_of(:slur) == [false, false, false, false]
  expect Glyph.of(Syllable { shape: :slur, pitch: :green }, vec2(0, 0), 1).distance(vec2(-0.5, 0.5))
    < 0
}
