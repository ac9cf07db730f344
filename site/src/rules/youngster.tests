import ./songbook { song_spelled, syllables_spelled }
import ./territories { cell_of }

const founding_day = 1000
const all_old_by = 5000

// The first eight columns sing one song, and the rest another. The songbook's phrases were all
// learned in territory 0, so every journey begins there.
fn two_dialects(edit rng: Rng) -> Flock {
  var flock = Flock.founded(edit rng)
  for territory in territories.all() {
    spelling = if cell_of(territory).column < 8 { "wa-wa we-we wi-wi" } else { "za-za ze-ze zi-zi" }
    newcomer = Newcomer {
      ring: flock.hatch(),
      practiced: [song_spelled(spelling)],
      journey: [0, territory],
    }

    flock.settle(newcomer, territory, Land {}, founding_day, edit rng)
  }

  flock
}

// A bird that has practiced the western song, and has strayed just over the border.
fn stray_westerner(flock: Flock, edit rng: Rng) -> Youngster {
  var bird = Youngster(9999, 96, all_old_by)
  bird.memory.listen(flock.owners[96], bird.learning(all_old_by), false, edit rng)
  bird.memory.practice(all_old_by, edit rng)
  Youngster { ..bird, stage: :searching, journey: [96 + 8] }
}

// Returns the first outcome that isn't to carry on, or that one if there's none in 50 turns.
fn search_on(day: Day, edit bird: Youngster, flock: Flock, edit rng: Rng) -> Outcome {
  for _ in 0..50 {
    outcome = bird.take_turn(flock, Land {}, day, edit rng)
    if outcome != :carries_on { return outcome }
  }

  :carries_on
}

test "a bird passes up an open territory for one where it will be understood" {
  var rng = random.new(1)
  flock = two_dialects(edit rng)
  var bird = stray_westerner(flock, edit rng)
  expect search_on(all_old_by, edit bird, flock, edit rng) == :settles
  expect territories.adjoining(bird.place()).count(it => cell_of(it).column < 8) >= 5
}

test "a bird gives up when no territory is open, unless the viewer taught it" {
  var rng = random.new(1)
  flock = two_dialects(edit rng)
  var bird = stray_westerner(flock, edit rng), pupil = copy bird
  pupil.teach(:ending, syllables_spelled("chee-chee"), founding_day)
  expect search_on(founding_day, edit bird, flock, edit rng) == :is_gone
  expect search_on(founding_day, edit pupil, flock, edit rng) == :carries_on
}
