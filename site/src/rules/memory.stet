// What a young bird has heard, and how it joins those fragments into songs of its own.
import random { Rng }
import ./calendar { Day }
import ./flock { Adult }
import ./journey { way_from }
import ./phrase { Lesson, Phrase }
import ./ring { Ring }
import ./song { Part, Song, per_part }

const rehearsals = 5

// A tutor's song as the young bird remembers it, slips and all.
pub data Recollection { tutor: Ring, song: Song }

// `gifts` are the phrases that the viewer has taught it.
pub type Memory {
  pub readonly heard: List<Recollection> = [],
  pub readonly gifts: Map<Part, Frozen<Phrase>> = Map(),
  pub readonly practiced: List<Song> = [],
}

pub fn Memory.new() -> Memory { Memory {} }

pub fn Memory.has_heard(self, tutor: Ring) -> Bool { @heard.any(known => known.tutor == tutor) }

pub fn Memory.listen(edit self, tutor: Adult, lesson: Lesson, is_noisy: Bool, edit rng: Rng) {
  if @has_heard(tutor.ring) { return }
  phrases = per_part(part => {
    model = tutor.song.phrase(part)
    way = way_from(model.lesson.place, tutor.journey)
    Frozen.of(Phrase.copied(model, way, lesson, is_noisy, edit rng))
  })

  @heard.push(Recollection { tutor: tutor.ring, song: Song { phrases } })
}

// A gift goes into every song that the bird practices, so it's sure to be in the one that's kept.
pub fn Memory.accept(edit self, part: Part, gift: Frozen<Phrase>) {
  @gifts[part] = gift
  for song in replace(edit @practiced, []) { @keep(song.with_phrase(part, gift)) }
}

pub fn Memory.practice(edit self, today: Day, edit rng: Rng) {
  for _ in 0..rehearsals {
    @keep(Song { phrases: per_part(part => @recall(part, today, edit rng)) })
  }
}

fn Memory.keep(edit self, take song: Song) {
  if not @practiced.any(known => known.tune() == song.tune()) { @practiced.push(song) }
}

// The newest fashion drowns out the rest. Otherwise any tutor's version may come to mind.
fn Memory.recall(self, part: Part, today: Day, edit rng: Rng) -> Frozen<Phrase> {
  if @gifts.get(part) is some(gift) { return gift }
  versions = @heard.map(known => known.song.phrase(part))
  catchiest = versions.max_by(version => version.catchy_until) else panic("it has heard nothing")
  if catchiest.catchy_until > today { catchiest } else { versions[rng.below(versions.size)] }
}
