const low_then_high: Syllables = [
  Syllable { shape: :buzz, pitch: :violet },
  Syllable { shape: :trill, pitch: :pink },
]

fn learning_for(pupil: Ring) -> Learning { Learning { ring: pupil, day: pupil, place: 0 } }

fn taught() -> Frozen<Phrase> { Frozen.of(Phrase.taught(low_then_high, learning_for(0))) }

expect spell(low_then_high) == "zoo-tree"

test "most copies are faithful, and the rest are marked as misheard" {
  var rng = random.new(1)
  copies = List.filled_by(2000, k => Phrase.copied(taught(), [], learning_for(k), false, edit rng))
  slips = copies.filter(phrase => phrase.syllables != low_then_high)
  expect 5 < slips.size < 100
  expect slips.all(phrase => phrase.origins.has(:slip(:misheard)))
}

test "traffic raises a low note and keeps its shape" (seed: u32) {
  var rng = random.new(seed)
  phrase = Phrase.copied(taught(), [], learning_for(1), true, edit rng)
  expect phrase.origins[0] == :slip(:masked)
  expect phrase.syllables[0].shape == :buzz and not phrase.syllables[0].pitch.is_low
  expect phrase.origins[1] != :slip(:masked)
}

test "each syllable is traced to its own source" {
  var rng = random.new(1), phrase = taught()
  for pupil in 1..=5 {
    phrase = Frozen.of(Phrase.copied(phrase, [], learning_for(pupil), pupil == 3, edit rng))
  }

  expect source_of(phrase, 0).learning.ring == 3
  expect source_of(phrase, 1).learning.ring == 0
  expect source_of(phrase, 1).origins[1] == :viewer
}

test "a copy stays catchy for as long as its model" {
  var rng = random.new(1)
  expect Phrase.copied(taught(), [], learning_for(50), false, edit rng).catchy_until == 1000
}
