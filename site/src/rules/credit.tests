import ../map/opening { burdocks_ring, holly }
import ./calendar { days_per_year }
import ./ring { Ring }
import ./songbook { syllables_spelled }
import ./world { World, run, run_to }

fn teach(edit world: World, ring: Ring, spelled: Str, part: Part = :opening) -> Lesson {
  phrase = world.teach(ring, part, syllables_spelled(spelled)) else panic("it was refused")
  Lesson { part, syllables: phrase.syllables, learning: phrase.learning }
}

fn counts(world: World, lesson: Lesson) -> (Int, Int) {
  singers = singers_by_lesson(world.flock).get(lesson) else return (0, 0)
  (singers.whole.size, singers.in_part.size)
}

fn sounding_like(world: World, lesson: Lesson) -> Int {
  world.flock.owners.count(owner => owner.song.phrase(lesson.part).syllables == lesson.syllables)
}

test "two lessons that sound the same each have their own singers" {
  var world = opening.world()
  (first, second) =
    (teach(edit world, holly.ring, "tro-wa"), teach(edit world, burdocks_ring, "tro-wa"))
  expect singers_by_lesson(world.flock).size == 0
  run_to(edit world, 71)
  expect counts(world, first) == (6, 37) and counts(world, second) == (19, 1)
  expect sounding_like(world, first) == 25
}

test "a lesson isn't credited with birds that sang its phrase already" {
  var world = opening.world()
  lesson = teach(edit world, holly.ring, "wee-tree")
  run_to(edit world, 62)
  expect counts(world, lesson) == (1, 0) and sounding_like(world, lesson) == 49
}

// This goes by the syllables themselves, and not by their marks: every bird since the pupil has to
// have sung it.
fn is_sung_all_the_way(sung: Phrase, beat: Beat, lesson: Lesson) -> Bool {
  if sung.syllables[beat] != lesson.syllables[beat] { return false }
  model = sung.model else return sung.learning == lesson.learning
  is_sung_all_the_way(model, beat, lesson)
}

test "each owner is credited as a plain walk back through its tutors would have it" (
  lessons: [(u8, Part, Bool); 6],
  years: u8,
) {
  set_time_limit(5m)
  var world = World(5, opening.landscape().land()), given = List<Lesson>()
  run(edit world, days_per_year)
  for (pick, part, is_low) in lessons {
    // They're among a few birds, so that one may be taught the same phrase for two parts.
    bird = copy world.youngsters[pick % 4]
    if bird.stage == :leaving or bird.memory.taught.has(part) { continue }
    given.push(teach(edit world, bird.ring, if is_low { "tro-wa" } else { "wee-tree" }, part))
  }

  run(edit world, (years % 10 + 2) * days_per_year)
  credited = singers_by_lesson(world.flock)
  expect credited.all((lesson, _) => given.has(lesson))
  for lesson in given {
    singers = credited.get(lesson) else Singers {}
    for territory in territories.all() {
      sung = world.flock.owners[territory].song.phrase(lesson.part)
      shared = [0, 1].count(beat => is_sung_all_the_way(sung, beat, lesson))
      expect singers.whole.has(territory) == (shared == 2)
      expect singers.in_part.has(territory) == (shared == 1)
    }
  }
}
