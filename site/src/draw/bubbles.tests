import ../rules/songbook { song_spelled }
import ../rules/territories

fn bubble_at(x: F32, y: F32, today: Day = 0) -> Bubble {
  Bubble.of(song_spelled("zoo-tree wa-we chi-so"), vec2(x, y), 1, today)
}

test "syllables run from left to right, and higher notes sit higher" {
  glyphs = bubble_at(90, 70).glyphs
  expect glyphs.map(glyph => glyph.shape) == [:buzz, :trill, :whistle, :whistle, :chirp, :slur]
  for at in 1..glyphs.size { expect glyphs[at - 1].center.x + 2 < glyphs[at].center.x }
  expect glyphs[1].center.y < glyphs[2].center.y < glyphs[0].center.y
}

test "each syllable can be touched as part of its own phrase" {
  bubble = bubble_at(90, 70)
  parts = bubble.glyphs.filter_map(glyph => bubble.part_at(bubble.center + glyph.center))
  expect parts == [:opening, :opening, :middle, :middle, :ending, :ending]
  expect bubble.part_at(vec2(90, 70)) is none
}

test "a bubble stays on the map" {
  for territory in territories.all() {
    home = atlas.home(territory)
    center = bubble_at(home.x, home.y).center
    expect center.y > half_size.y and half_size.x < center.x < atlas.size.x - half_size.x
  }
}

expect bubble_at(90, 70, today: 0).tints[0] == catchy_tint
expect bubble_at(90, 70, today: 5000).tints[0] == plain_tint
