// A syllable is one sound. It's shown as a shape, whose color and height both give its pitch.
import random { Rng }

pub table Shape | consonant: Str {
  whistle       | "w"
  trill         | "tr"
  buzz          | "z"
  chirp         | "ch"
  slur          | "s"
}

// The pitches run from low to high.
pub table Pitch | vowel: Str | is_low: Bool {
  violet        | "oo"       | true
  blue          | "o"        | true
  green         | "a"        | false
  yellow        | "e"        | false
  orange        | "i"        | false
  pink          | "ee"       | false
}

pub data Syllable { shape: Shape, pitch: Pitch }

// Traffic masks the low notes.
pub fn Syllable.is_audible(self, is_noisy: Bool) -> Bool { not (is_noisy and @pitch.is_low) }

// How a field guide would spell the sound, such as "tree" or "zoo".
pub fn Syllable.spelling(self) -> Text { "{@shape.consonant}{@pitch.vowel}" }

pub fn any_shape(edit rng: Rng) -> Shape { Shape.all[rng.below(Shape.all.size)] }

// A pitch that a bird could hear itself sing.
pub fn any_pitch(is_noisy: Bool, edit rng: Rng) -> Pitch {
  claim not (is_noisy and result.is_low)

  lowest = if is_noisy { Int(Pitch.green) } else { 0 }
  Pitch.all[lowest + rng.below(Pitch.all.size - lowest)]
}
