// A song is three phrases, each of which may have come from a different tutor.
import random { Rng }
import ./phrase { Learning, Phrase, Syllables, syllables_per_phrase }
import ./syllable { Syllable }

pub const phrases_per_song = 3
pub const syllables_per_song = phrases_per_song * syllables_per_phrase

pub type Part = opening | middle | ending

pub fn per_part<T>(make: fn(Part) -> T) -> [T; phrases_per_song] {
  [make(:opening), make(:middle), make(:ending)]
}

pub data Song { phrases: [Frozen<Phrase>; phrases_per_song] }

// How a song sounds, apart from its history.
pub type Tune = [Syllables; phrases_per_song]

pub fn Song.made_up(learning: Learning, edit rng: Rng) -> Song {
  Song { phrases: per_part(_ => Frozen.of(Phrase.made_up(learning, edit rng))) }
}

pub fn Song.phrase(self, part: Part) -> Frozen<Phrase> { @phrases[Int(part)] }

pub fn Song.with_phrase(take self, part: Part, replacement: Frozen<Phrase>) -> Song {
  @phrases[Int(part)] = replacement
  self
}

// Whether its singer learned one of its phrases straight from the viewer.
pub fn Song.has_a_taught_phrase(self) -> Bool { @phrases.any(one => one.origins.has(:viewer)) }

pub fn Song.tune(self) -> Tune {
  [@phrases[0].syllables, @phrases[1].syllables, @phrases[2].syllables]
}

// How many syllables two songs share in the same places, and can be heard. This is for claims, and
// shares no helper with `likeness`, so that one slip can't change both.
pub spec fn in_common(one: Song, other: Song, is_noisy: Bool) -> Int {
  opaque

  range_list(0, phrases_per_song).sum(part => {
    phrase_in_common(one.phrases[part].syllables, other.phrases[part].syllables, is_noisy)
  })
}

spec fn phrase_in_common(one: Syllables, other: Syllables, is_noisy: Bool) -> Int {
  range_list(0, syllables_per_phrase).count(
    beat => one[beat] == other[beat] and not (is_noisy and one[beat].pitch is :violet | :blue)
  )
}

pub fn Song.likeness(self, other: Song, is_noisy: Bool) -> Int {
  claim result == in_common(self, other, is_noisy)
  claim 0 <= result <= syllables_per_song
  claim if not is_noisy { (result == syllables_per_song) == (@tune() == other.tune()) }

  shared_syllables(@phrases[0].syllables, other.phrases[0].syllables, is_noisy)
    + shared_syllables(@phrases[1].syllables, other.phrases[1].syllables, is_noisy)
    + shared_syllables(@phrases[2].syllables, other.phrases[2].syllables, is_noisy)
}

fn shared_syllables(one: Syllables, other: Syllables, is_noisy: Bool) -> Int {
  claim result == phrase_in_common(one, other, is_noisy)

  credit(one[0], other[0], is_noisy) + credit(one[1], other[1], is_noisy)
}

fn credit(one: Syllable, other: Syllable, is_noisy: Bool) -> Int {
  if one == other and one.is_audible(is_noisy) { 1 } else { 0 }
}

pub fn spell(tune: Tune) -> Text { tune.map(phrase.spell).join(" ") }
