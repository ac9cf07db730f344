import random
import ../rules/phrase { Learning, Origin }
import ../rules/songbook { song_spelled }
import ../rules/territories
import ./easel { is_about, painted_at }

fn bubble_at(x: F32, y: F32, today: Day = 0) -> Bubble {
  Bubble.of(song_spelled("zoo-tree wa-we chi-so"), vec2(x, y), 1, today)
}

test "syllables run from left to right, and higher notes sit higher" {
  glyphs = bubble_at(90, 70).glyphs
  expect glyphs.map(glyph => glyph.shape) == [:buzz, :trill, :whistle, :whistle, :chirp, :slur]
  for at in 1..glyphs.size { expect glyphs[at - 1].center.x + 2 < glyphs[at].center.x }
  expect glyphs[1].center.y < glyphs[2].center.y < glyphs[0].center.y
}

test "each syllable can be touched as part of its own phrase" {
  bubble = bubble_at(90, 70)
  parts = bubble.glyphs.filter_map(glyph => bubble.part_at(bubble.center + glyph.center))
  expect parts == [:opening, :opening, :middle, :middle, :ending, :ending]
  expect bubble.part_at(vec2(90, 70)) is none
}

test "a bubble stays on the map" {
  for territory in territories.all() {
    home = atlas.home(territory)
    center = bubble_at(home.x, home.y).center
    expect center.y > half_size.y and half_size.x < center.x < atlas.size.x - half_size.x
  }
}

// Whether each syllable has ink both above and below it.
fn rings_in(sung: Song) -> List<Bool> {
  bubble = Bubble.of(sung, vec2(90, 70), 1, 0)
  bubble.glyphs.map(glyph => [vec2(0, -1.3), vec2(0, 1.3)].all(offset => {
    is_about(painted_at([bubble], bubble.center + glyph.center + offset), ink)
  }))
}

// Whether each syllable has a straight line of ink below it.
fn underlines_in(sung: Song) -> List<Bool> {
  bubble = Bubble.of(sung, vec2(90, 70), 1, 0)
  bubble.glyphs.map(glyph => [vec2(-0.7, 1.4), vec2(0.7, 1.4)].all(offset => {
    is_about(painted_at([bubble], bubble.center + glyph.center + offset), ink)
  }))
}

test "every kind of slip is ringed, a first bird's syllable is underlined, and no other is either" {
  var rng = random.new(1)
  (taught, learning) =
    (song_spelled("zoo-tree wa-we chi-so"), Learning { ring: 1, day: 1, place: 0 })
  masked = Phrase.copied(taught.phrase(:opening), [], learning, true, edit rng)
  misheard = List
      .filled_by(2000, _ => Phrase.copied(taught.phrase(:middle), [], learning, false, edit rng))
      .first_where(it => it.origins == [Origin.tutor, :slip(:misheard)])
    else panic("none slipped")
  expect masked.origins == [Origin.slip(:masked), :tutor]

  mixed = taught.with_phrase(:opening, Frozen.of(masked)).with_phrase(:middle, Frozen.of(misheard))
  expect rings_in(mixed) == [true, false, false, true, false, false]
  expect not underlines_in(mixed).has(true)

  first = Song.made_up(learning, edit rng)
  expect not rings_in(first).has(true)
  expect underlines_in(first) == [true, true, true, true, true, true]
}

expect bubble_at(90, 70, today: 0).tints[0] == catchy_tint
expect bubble_at(90, 70, today: 5000).tints[0] == plain_tint
