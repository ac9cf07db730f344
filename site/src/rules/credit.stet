// Who sings what the viewer taught. That goes by descent, and never by sound.
import ./flock { Flock }
import ./phrase { Beat, Learning, Phrase, Syllables, has_come_down, source_of }
import ./ring { Ring }
import ./song { Part }
import ./territories { Territory }

// One of the viewer's lessons. No bird takes two for a part, so no two are equal.
pub data Lesson { part: Part, syllables: Syllables, learning: Learning }

// The lesson in which a pupil got this phrase from the viewer.
pub fn Lesson.of(taught: Phrase, part: Part) -> Lesson {
  Lesson { part, syllables: taught.syllables, learning: taught.learning }
}

pub fn Lesson.pupil(self) -> Ring { @learning.ring }

// Whether this is the pupil's own phrase from the lesson. It may have heard a tutor on the same
// day.
pub fn Lesson.is_taught_in(self, phrase: Phrase, part: Part) -> Bool {
  part == @part and phrase.learning == @learning and phrase.origins.has(:viewer)
}

// The owners who have both of a lesson's syllables, and those who have just one.
pub data Singers { whole: Set<Territory> = Set(), in_part: Set<Territory> = Set() }

// A lesson that no owner sings any of is left out.
pub fn singers_by_lesson(flock: Flock) -> Map<Lesson, Singers> {
  claim every lesson: Lesson { is_tallied(result, lesson, flock, territories.count) }

  var found = Map<Lesson, Singers>()
  for territory in 0..territories.count {
    invariant every lesson: Lesson { is_tallied(found, lesson, flock, territory) }

    for at, part in Part.all {
      invariant every lesson: Lesson {
        is_tallied(
          found,
          lesson,
          flock,
          if Int(lesson.part) < at { territory + 1 } else { territory },
        )
      }

      sung = flock.owners[territory].song.phrase(part)
      (first, second) = (lesson_behind(sung, part, 0), lesson_behind(sung, part, 1))
      if first == second {
        if first is some(lesson) { found.get_or_insert(lesson, Singers {}).whole.add(territory) }
      } else {
        if first is some(lesson) {
          found.get_or_insert(lesson, Singers {}).in_part.add(territory)
        }

        if second is some(lesson) {
          found.get_or_insert(lesson, Singers {}).in_part.add(territory)
        }
      }
    }
  }

  found
}

fn lesson_behind(sung: Frozen<Phrase>, part: Part, beat: Beat) -> Lesson? {
  source = source_of(sung, beat)
  if source.origins[beat] != :viewer { return none }
  Lesson.of(source, part)
}

// How many of a lesson's two syllables have come down to a territory's owner.
pub spec fn syllables_from(lesson: Lesson, flock: Flock, territory: Territory) -> Int {
  sung = flock.owners[territory].song.phrases[Int(lesson.part)]
  (if has_come_down(sung, 0, lesson.learning, lesson.syllables) { 1 } else { 0 })
    + (if has_come_down(sung, 1, lesson.learning, lesson.syllables) { 1 } else { 0 })
}

// How many of the first so many owners have just this many of them.
pub spec fn owners_with(syllables: Int, lesson: Lesson, flock: Flock, done: Int) -> Int {
  range_list(0, done)
    .count(at => at < territories.count and syllables_from(lesson, flock, at) == syllables)
}

// Whether a lesson is credited with just its own singers, among the first so many territories.
pub spec fn is_tallied(
  found: Map<Lesson, Singers>,
  lesson: Lesson,
  flock: Flock,
  done: Int,
) -> Bool {
  if found.get(lesson) is some(singers) {
    singers.whole.size + singers.in_part.size > 0
      and singers.whole.size == owners_with(2, lesson, flock, done)
      and singers.in_part.size == owners_with(1, lesson, flock, done)
      and every territory: Territory {
        singers.whole.has(territory)
            == (territory < done and syllables_from(lesson, flock, territory) == 2)
          and singers.in_part.has(territory)
            == (territory < done and syllables_from(lesson, flock, territory) == 1)
      }
  } else {
    owners_with(2, lesson, flock, done) == 0
      and owners_with(1, lesson, flock, done) == 0
      and every territory: Territory {
        territory >= done or syllables_from(lesson, flock, territory) == 0
      }
  }
}
