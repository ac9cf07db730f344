import ../map/atlas
import ../rules/land { Land }

test "each bubble has its own singer's song, and points at that bird" (milliseconds: u32) {
  (world, perches) = (World(1, Land {}), territories.all().map(atlas.home))
  shown = solos(world, perches, Time { day: 0, seconds: F64(milliseconds) / 1000 })
  expect shown.size >= 9
  for solo in shown {
    sounds = world.flock.owners[solo.territory].song.tune().flat_map(syllables => syllables)
    expect solo.bubble.glyphs.map(glyph => glyph.shape) == sounds.map(sound => sound.shape)
    expect atlas.territory_at(solo.bubble.speaker) == solo.territory
  }
}

test "about a dozen birds sing at a time, and never two neighbors" (milliseconds: u32) {
  time = Time { day: 0, seconds: F64(milliseconds) / 1000 }
  singers = territories.all().filter(territory => song_progress(territory, time) is not none)
  expect 9 <= singers.size <= 16
  expect singers.all(singer => not territories.adjoining(singer).any(other => singers.has(other)))
}

test "each bird begins its song once in a round" {
  moments = List.filled_by(811, tenth => Time { day: 0, seconds: F64(tenth) / 10 })
  for territory in territories.all() {
    expect List
        .filled_by(810, k => has_begun(territory, moments[k], moments[k + 1]))
        .count(it => it)
      == 1
  }
}
