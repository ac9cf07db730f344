// A phrase is the fragment of song that a young bird picks up in one piece. It remembers the phrase
// that it was copied from, and that one remembers its own, all the way back. A history that no bird
// sings any more is freed by itself.
import random { Rng }
import ./calendar { Day, days_per_year }
import ./ring { Ring }
import ./syllable { Syllable, any_pitch, any_shape }
import ./territories { Territory }

pub const syllables_per_phrase = 2

// The chance that a syllable is misheard, and that such a slip turns out to be catchy.
const slip_chance = 0.004
const catchy_chance = 0.07

const slip_fashion_days = 8 * days_per_year
const viewer_fashion_days = 10 * days_per_year

pub type Beat = Int where 0 <= it < syllables_per_phrase
pub type Syllables = [Syllable; syllables_per_phrase]

// A masked syllable was too low to hear over traffic.
pub type Slip = misheard | masked

// The very first birds had nothing to copy, so their syllables are made up.
pub type Origin = tutor | slip(Slip) | viewer | made_up

// Which bird learned a phrase, and when and where. That may have been from a tutor or the viewer.
pub data Learning { ring: Ring, day: Day, place: Territory }

// `model` is the tutor's phrase, and `way` lists the territories that the tutor carried it through
// to get here. Young birds can't resist a phrase until the day `catchy_until`.
pub type Phrase {
  pub readonly syllables: Syllables,
  pub readonly origins: [Origin; syllables_per_phrase],
  pub readonly learning: Learning,
  pub readonly model: Frozen<Phrase>? = none,
  pub readonly way: List<Territory> = [],
  pub readonly catchy_until: Day = 0,
}
  // A syllable is put down to a tutor exactly when the tutor sang it, so no change goes unmarked.
  claim every beat in 0..syllables_per_phrase {
    (@origins[beat] == :tutor)
      == (@model is some(model) and model.syllables[beat] == @syllables[beat])
  }
  // It's put down to a slip exactly when there was a tutor, who sang something else.
  claim every beat in 0..syllables_per_phrase {
    (@origins[beat] is :slip(_))
      == (@model is some(model) and model.syllables[beat] != @syllables[beat])
  }

pub fn Phrase.made_up(learning: Learning, edit rng: Rng) -> Phrase {
  claim result.origins.all(origin => origin == :made_up)

  first = Syllable { shape: any_shape(edit rng), pitch: any_pitch(false, edit rng) }
  second = Syllable { shape: any_shape(edit rng), pitch: any_pitch(false, edit rng) }
  Phrase { syllables: [first, second], origins: [:made_up; syllables_per_phrase], learning }
}

pub fn Phrase.taught(syllables: Syllables, learning: Learning) -> Phrase {
  claim result.syllables == syllables and result.origins.all(origin => origin == :viewer)

  Phrase {
    syllables,
    origins: [:viewer; syllables_per_phrase],
    learning,
    catchy_until: learning.day + viewer_fashion_days,
  }
}

// What a young bird takes away from hearing `model`.
pub fn Phrase.copied(
  model: Frozen<Phrase>,
  way: [Territory],
  learning: Learning,
  is_noisy: Bool,
  edit rng: Rng,
) -> Phrase {
  claim result.model is some(kept) and identical(kept, model)
  claim result.learning == learning and result.way == way
  claim not result.origins.has(:viewer)
  claim if is_noisy { result.syllables.all(syllable => not syllable.pitch.is_low) }

  // The traffic is blamed for just the notes that it masked, and no copy counts as made up.
  claim every beat in 0..syllables_per_phrase {
    result.origins[beat] != :made_up
      and (result.origins[beat] == :slip(:masked))
        == (is_noisy and model.syllables[beat].pitch is :violet | :blue)
  }

  first = hear(model.syllables[0], is_noisy, edit rng)
  second = hear(model.syllables[1], is_noisy, edit rng)
  origins = [
    origin_of(first, model.syllables[0], is_noisy),
    origin_of(second, model.syllables[1], is_noisy),
  ]

  sets_a_fashion = origins.has(:slip(:misheard)) and rng.chance(catchy_chance)
  catchy_until = if sets_a_fashion { learning.day + slip_fashion_days } else { model.catchy_until }
  Phrase { syllables: [first, second], origins, learning, model, way, catchy_until }
}

// A bird that loses a note in the traffic still catches its shape, and guesses a higher pitch.
fn hear(sung: Syllable, is_noisy: Bool, edit rng: Rng) -> Syllable {
  if not sung.is_audible(is_noisy) { return Syllable { ..sung, pitch: any_pitch(true, edit rng) } }
  if not rng.chance(slip_chance) { return sung }
  Syllable { shape: any_shape(edit rng), pitch: any_pitch(is_noisy, edit rng) }
}

fn origin_of(heard: Syllable, sung: Syllable, is_noisy: Bool) -> Origin {
  if heard == sung { return :tutor }
  if sung.is_audible(is_noisy) { :slip(:misheard) } else { :slip(:masked) }
}

// Whether two phrases for one part of a song are the very same, without comparing their histories.
// The viewer may teach a bird on the day that it hears a tutor, so the learning alone doesn't say.
pub fn Phrase.is_same_as(self, other: Phrase) -> Bool {
  @learning == other.learning and @origins == other.origins
}

// Follows one syllable back from tutor to tutor, to the phrase in which it was first sung.
pub fn source_of(phrase: Frozen<Phrase>, beat: Beat) -> Frozen<Phrase> {
  claim terminates
  claim result.syllables[beat] == phrase.syllables[beat]
  claim result.origins[beat] is :slip(_) | :viewer | :made_up
  claim every learning: Learning {
    every taught: Syllables {
      has_come_down(phrase, beat, learning, taught)
        == (result.origins[beat] == :viewer
          and result.learning == learning
          and result.syllables == taught)
    }
  }

  var source = phrase
  while source.origins[beat] == :tutor and source.model is some(model) {
    // Each tutor along the way sang the same syllable.
    invariant source.syllables[beat] == phrase.syllables[beat]
    invariant every learning: Learning {
      every taught: Syllables {
        has_come_down(source, beat, learning, taught)
          == has_come_down(phrase, beat, learning, taught)
      }
    }

    source = model
  }

  source
}

// Whether every tutor sang this syllable, all the way back to the viewer's phrase in that learning.
pub spec fn has_come_down(
  phrase: Phrase,
  beat: Beat,
  learning: Learning,
  taught: Syllables,
) -> Bool {
  if phrase.model is some(model) {
    model.syllables[beat] == phrase.syllables[beat] and has_come_down(model, beat, learning, taught)
  } else {
    phrase.origins[beat] == :viewer and phrase.learning == learning and phrase.syllables == taught
  }
}

pub fn spell(syllables: Syllables) -> Text { syllables.map(Syllable.spelling).join("-") }
