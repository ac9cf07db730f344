import random
import ../map/atlas
import ../map/landscape { Landscape }
import ../map/opening
import ../rules/flock { Flock }
import ../rules/phrase { Learning, Phrase, source_of }
import ../rules/song { Part }
import ../rules/songbook { syllables_spelled }
import ../rules/territories
import ./easel { is_about, painted_at }

fn is_ink(badge: Badge, offset: Vec2) -> Bool {
  is_about(painted_at([badge], badge.glyph.center + offset), ink)
}

fn is_ringed(badge: Badge) -> Bool {
  [vec2(1.47, 1.47), vec2(0, -2.15)].all(it => is_ink(badge, it))
}

fn is_underlined(badge: Badge) -> Bool {
  [vec2(-0.7, 1.45), vec2(0.7, 1.45)].all(it => is_ink(badge, it))
}

test "a badge is ringed if a bird miscopied its syllable, and underlined if a first bird began it" {
  set_time_limit(2m)
  (flock, perches) = (opening.world().flock, opening.landscape().perches)
  var made_up = 0
  for owner in flock.owners {
    for part in Part.all {
      sung = owner.song.phrase(part)
      trail = Trail.of(sung, part, owner.journey, flock)
      beats = trail.legs.flat_map(leg => leg.beats)
      for at, badge in along(trail, perches) {
        had_a_tutor = source_of(sung, beats[at]).model is not none
        expect (is_ringed(badge), is_underlined(badge)) == (had_a_tutor, not had_a_tutor)
        if not had_a_tutor { made_up += 1 }
      }
    }
  }

  expect made_up == 714
}

test "each syllable's badge is where it began, with a gold rim if it's the viewer's" {
  // The viewer teaches a bird in 100. One in 103 loses the low note, and another carries it to 106.
  var rng = random.new(1)
  given = Frozen.of(Phrase.taught(syllables_spelled("zoo-tree"), Learning {
    ring: 0,
    day: 0,
    place: 100,
  }))

  slipped = Frozen.of(
    Phrase.copied(
      given,
      [100, 101, 102, 103],
      Learning { ring: 1, day: 100, place: 103 },
      true,
      edit rng,
    )
  )
  sung = Frozen.of(
    Phrase.copied(slipped, [103, 104], Learning { ring: 2, day: 200, place: 104 }, false, edit rng)
  )
  trail = Trail.of(sung, :opening, [104, 105, 106], Flock.founded(edit rng))
  shown = along(trail, territories.all().map(atlas.home))

  expect shown.map(badge => atlas.territory_at(badge.glyph.center)) == [some(100), some(103)]
  expect shown.map(badge => badge.glyph.shape) == [:trill, :buzz]
  for at, (pitch, rim) in [(sung.syllables[1].pitch, gold), (sung.syllables[0].pitch, ink)] {
    center = shown[at].glyph.center
    expect is_about(painted_at(shown, center), palette.pitch_color(pitch))
    expect is_about(painted_at(shown, center + vec2(0, 2.1)), rim)
    expect not is_underlined(shown[at])
  }
}

test "two syllables that began together have their badges side by side, in order" {
  var rng = random.new(1)
  (flock, perches) = (Flock.founded(edit rng), territories.all().map(atlas.home))
  for place in territories.all() {
    sung = flock.owners[place].song.phrase(:middle)
    shown = along(Trail.of(sung, :middle, [place], flock), perches).map(badge => badge.glyph)
    expect shown.map(glyph => glyph.shape) == sung.syllables.map(sound => sound.shape)
    expect shown[0].center.x + 4 < shown[1].center.x
    expect shown.all(glyph => (glyph.center - perches[place]).length() < 3.5)
    expect shown.all(glyph => atlas.territory_at(glyph.center) == place)
  }
}

test "both badges are in their own territory, even if a road has moved the perch" (
  from: (u8, u8),
  to: (u8, u8),
) {
  var rng = random.new(1), landscape = Landscape()
  landscape.lay_road([
    vec2(F32(from.0), F32(from.1)) / 255 * atlas.size,
    vec2(F32(to.0), F32(to.1)) / 255 * atlas.size,
  ])
  flock = Flock.founded(edit rng)
  for place in territories.all().filter(it => landscape.perches[it] != atlas.home(it)) {
    trail = Trail.of(flock.owners[place].song.phrase(:middle), :middle, [place], flock)
    shown = along(trail, landscape.perches)
    expect shown.map(badge => atlas.territory_at(badge.glyph.center)) == [some(place), some(place)]
  }
}
