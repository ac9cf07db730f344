// What a young bird has heard, and how it joins those fragments into songs of its own.
import random { Rng }
import ./calendar { Day }
import ./flock { Adult }
import ./journey { way_from }
import ./phrase { Learning, Phrase, syllables_per_phrase }
import ./ring { Ring }
import ./song { Part, Song, per_part }

const rehearsals = 5

// A tutor's song as the young bird remembers it, slips and all.
pub data Recollection { tutor: Ring, song: Song }

// Whether this is what came of hearing a tutor, then and there.
pub spec fn Recollection.is_of(self, tutor: Adult, learning: Learning, is_noisy: Bool) -> Bool {
  @tutor == tutor.ring and every part: Part {
    learned = @song.phrase(part)
    (learned.model is some(model) and identical(model, tutor.song.phrase(part)))
      and learned.learning == learning
      and every beat in 0..syllables_per_phrase {
        sung = tutor.song.phrase(part).syllables[beat]
        (learned.origins[beat] == :slip(:masked)) == (is_noisy and sung.pitch is :violet | :blue)
          and not (is_noisy and learned.syllables[beat].pitch is :violet | :blue)
          and learned.origins[beat] is not :viewer | :made_up
      }
  }
}

// `taught` has its phrases from the viewer's lessons. They only cover parts of the songs in
// `unaided`, so that one can be taken out again and leave no mark.
pub type Memory {
  pub readonly heard: List<Recollection> = [],
  pub readonly taught: Map<Part, Frozen<Phrase>> = Map(),
  pub readonly practiced: List<Song> = [],
  unaided: List<Song> = [],
}
  // Each phrase that it practices is the one that it was taught for that part of the song, or if
  // there's none, one that it heard in that part.
  claim every song in @practiced { is_pieced_from(song, @heard, @taught) }
  claim every song in @unaided { is_pieced_from(song, @heard, Map()) }
  claim identical(@practiced, with_taught(@unaided, @taught))
  // A taught phrase is never replaced, and only lost by being taken back.
  claim every method except [forget] {
    every part, given in old @taught { identical(@taught.get(part), some(given)) }
  }

spec fn is_pieced_from(
  song: Song,
  heard: [Recollection],
  taught: Map<Part, Frozen<Phrase>>,
) -> Bool {
  every part: Part {
    if taught.get(part) is some(given) {
      identical(song.phrase(part), given)
    } else {
      any known in heard { identical(song.phrase(part), known.song.phrase(part)) }
    }
  }
}

// Whether each of these is one of the songs with the taught phrases put in, and none is left out.
spec fn are_fitted(fitted: [Song], songs: [Song], taught: Map<Part, Frozen<Phrase>>) -> Bool {
  (every song in fitted {
    any unaided in songs {
      every part: Part {
        identical(song.phrase(part), taught.get(part) else unaided.phrase(part))
      }
    }
  })
    and every unaided in songs {
      any song in fitted {
        every part: Part {
          taught.has(part) or song.phrase(part).syllables == unaided.phrase(part).syllables
        }
      }
    }
}

pub fn Memory.new() -> Memory { Memory {} }

pub fn Memory.has_heard(self, tutor: Ring) -> Bool { @heard.any(known => known.tutor == tutor) }

pub fn Memory.listen(edit self, tutor: Adult, learning: Learning, is_noisy: Bool, edit rng: Rng) {
  claim if (old @heard).any(known => known.tutor == tutor.ring) {
    identical(@heard, old @heard)
  } else {
    @heard.size == (old @heard).size + 1
      and identical(@heard[..@heard.size - 1], old @heard)
      and @heard[@heard.size - 1].is_of(tutor, learning, is_noisy)
  }

  claim identical(@taught, old @taught) and identical(@practiced, old @practiced)

  if @has_heard(tutor.ring) { return }
  phrases = per_part(part => {
    model = tutor.song.phrase(part)
    way = way_from(model.learning.place, tutor.journey)
    Frozen.of(Phrase.copied(model, way, learning, is_noisy, edit rng))
  })

  @heard.push(Recollection { tutor: tutor.ring, song: Song { phrases } })
}

// A taught phrase goes into every song that's practiced, so it's sure to be in the one that's kept.
pub fn Memory.accept(edit self, part: Part, given: Frozen<Phrase>) {
  proved require not @taught.has(part)
  claim identical(@taught.get(part), some(given)) and identical(@heard, old @heard)

  @taught[part] = given
  @practiced = with_taught(@unaided, @taught)
}

pub fn Memory.forget(edit self, part: Part) {
  claim not @taught.has(part)

  @taught.swap_remove(part)
  @practiced = with_taught(@unaided, @taught)
}

pub fn Memory.practice(edit self, today: Day, edit rng: Rng) {
  claim @practiced.size > 0
  claim identical(@heard, old @heard) and identical(@taught, old @taught)

  var songs = List<Song>()
  for rehearsal in 0..rehearsals {
    invariant songs.size == rehearsal
      and every song in songs { is_pieced_from(song, @heard, Map()) }

    songs.push(Song { phrases: per_part(part => @recall(part, today, edit rng)) })
  }

  (@practiced, @unaided) = (with_taught(songs, @taught), songs)
}

// Of songs that then sound the same, only the first is kept.
fn with_taught(songs: [Song], taught: Map<Part, Frozen<Phrase>>) -> List<Song> {
  claim are_fitted(result, songs, taught)

  var kept = List<Song>()
  for at, unaided in songs {
    invariant are_fitted(kept, songs[..at], taught)

    var song = unaided
    for covered, given in taught {
      invariant every part: Part {
        identical(
          song.phrase(part),
          if _rest.has(part) {
            unaided.phrase(part)
          } else {
            taught.get(part) else unaided.phrase(part)
          },
        )
      }

      song = song.with_phrase(covered, given)
    }

    if not kept.any(known => known.tune() == song.tune()) { kept.push(song) }
  }

  kept
}

// The newest fashion drowns out the rest. Otherwise any tutor's version may come to mind, unless
// a taught phrase will cover it anyway.
fn Memory.recall(self, part: Part, today: Day, edit rng: Rng) -> Frozen<Phrase> {
  versions = @heard.map(known => known.song.phrase(part))
  catchiest = versions.max_by(version => version.catchy_until) else panic("it has heard nothing")
  if catchiest.catchy_until > today or @taught.has(part) { return catchiest }
  versions[rng.below(versions.size)]
}
