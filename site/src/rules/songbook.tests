// Songs for tests, written as they're spelled.
import ./phrase { Learning, Phrase, Syllables }
import ./song { Song }
import ./syllable { Pitch, Shape, Syllable }

fn syllable_spelled(word: Str) -> Syllable {
  every_one = Shape.all.flat_map(shape => Pitch.all.map(pitch => Syllable { shape, pitch }))
  every_one.first_where(one => one.spelling() == word) else panic("there's no such syllable")
}

// For example, "zoo-tree".
pub fn syllables_spelled(text: Str) -> Syllables {
  (first, second) = text.cut('-')
  [syllable_spelled(first), syllable_spelled(second else panic("a phrase has two syllables"))]
}

// For example, "zoo-tree wa-wa chi-so".
pub fn song_spelled(text: Str) -> Song {
  learning = Learning { ring: 0, day: 0, place: 0 }
  phrases =
    text.words().list().map(word => Frozen.of(Phrase.taught(syllables_spelled(word), learning)))
  Song { phrases: [phrases[0], phrases[1], phrases[2]] }
}

// For each of a song's six syllables, whether its singer miscopied it from a tutor.
pub fn slips_in(sung: Song) -> List<Bool> {
  sung.phrases.flat_map(
    one => List.filled_by(
      2,
      beat => one.model is some(model) and model.syllables[beat] != one.syllables[beat],
    )
  )
}
