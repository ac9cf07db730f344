import ./calendar { days_per_year }
import ./credit
import ./phrase
import ./songbook { syllables_spelled }
import ./territories { cell_of }

pub fn run(edit world: World, days: Size) {
  for _ in 0..days { world.step() }
}

// Stops on that year's first day.
pub fn run_to(edit world: World, year: Int) {
  run(edit world, (year - 1) * days_per_year - world.today)
}

const lesson = "troo-chee"

fn is_western(territory: Territory) -> Bool { cell_of(territory).column < 6 }

// A hedge runs from north to south. It's left open along the rows in `gap_rows`.
fn divided_land(gap_rows: [Int] = []) -> Land {
  hedges = territories.all_borders().filter(border => {
    is_western(border.first) != is_western(border.second)
      and not gap_rows.has(cell_of(border.first).row)
  })

  Land { hedges: Set.of(hedges) }
}

fn world_after(years: Size, land: Land, seed: Int = 1) -> World {
  var world = World(seed, land)
  run(edit world, years * days_per_year)
  world
}

// Teaches the first young bird that turns up in a territory, and returns its ring.
fn teach_first_in(edit world: World, territory: Territory) -> Ring {
  loop {
    pupil = world.youngsters.first_where(youngster => youngster.place() == territory)?.ring
    if pupil is some(ring) and world.teach(ring, :middle, syllables_spelled(lesson)) is not none {
      return ring
    }

    world.step()
  }
}

fn singers_of_the_lesson(world: World) -> List<Territory> {
  territories.all().filter(territory => {
    sung = world.flock.owners[territory].song.phrase(:middle)
    phrase.source_of(sung, 1).origins[1] == :viewer
  })
}

// The share of their syllables that birds have in common across these borders, in percent.
fn agreement(world: World, borders: [territories.Border]) -> Int {
  owners = world.flock.owners
  shared =
    borders.sum(border => owners[border.first].song.likeness(owners[border.second].song, false))
  shared * 100 / (borders.size * 6)
}

test "babble turns into dialects, which part along a hedge" {
  set_time_limit(2m)
  land = divided_land()
  open = territories.all_borders().filter(border => not land.hedges.has(border))
  hedged = territories.all_borders().filter(border => land.hedges.has(border))
  expect agreement(world_after(0, land), open) < 10

  world = world_after(50, land, seed: each(1, 2, 3))
  expect agreement(world, open) > 75
  expect agreement(world, hedged) < 20
}

test "a taught phrase spreads, but only gets past a hedge by a gap" {
  set_time_limit(2m)
  has_gap = each(false, true)
  var world = world_after(20, divided_land(if has_gap { [6, 7] } else { [] }))
  _ = teach_first_in(edit world, 6 * territories.columns + 3)
  run(edit world, 12 * days_per_year)
  singers = singers_of_the_lesson(world)
  expect singers.size > 15
  expect singers.all(is_western) == not has_gap
}

test "a lesson outlives its pupil" {
  set_time_limit(2m)
  var world = world_after(20, divided_land(), seed: each(1, 12, 38))
  _ = teach_first_in(edit world, 6 * territories.columns + 3)
  run(edit world, 6 * days_per_year)
  expect singers_of_the_lesson(world).size > 3
}

test "a pupil of the viewer's always settles, and sings what it was taught" {
  var world = world_after(5, Land {}, seed: each(1..6))
  ring = teach_first_in(edit world, 100)
  while world.youngsters.any(youngster => youngster.ring == ring) { world.step() }
  adult = world.flock.owners.first_where(owner => owner.ring == ring) else panic("it left")
  expect phrase.spell(adult.song.phrase(:middle).syllables) == lesson
}

test "each pupil settles with the first phrase that it was taught for a part, whatever follows" (
  seed: u8,
  lessons: [(u8, Part, phrase.Syllables); 30],
) {
  set_time_limit(2m)
  var world = world_after(1, divided_land([3]), seed)
  var first = Map<(Ring, Part), phrase.Syllables>(), settled = Map<Ring, song.Song>()
  for day in 0..5 * days_per_year {
    if day % 4 == 0 and lessons.get(day / 4) is some((pick, part, syllables)) {
      // They're all among a few birds, so that most of those are taught several times.
      bird = copy world.youngsters[pick % 5]
      is_free = bird.stage != :leaving and not first.has((bird.ring, part))
      expect (world.teach(bird.ring, part, syllables) is not none) == is_free
      if is_free { first[(bird.ring, part)] = syllables }
    }

    world.step()
    for owner in world.flock.owners {
      if owner.settled_on == world.today { settled[owner.ring] = owner.song }
    }
  }

  for (ring, part), syllables in first {
    expect settled.get(ring)?.phrase(part).syllables == syllables
  }
}

test "a pupil that forgets, however late, can take another lesson, and no bird sings the first" {
  set_time_limit(2m)
  var world = world_after(5, Land {})
  pupil = world.youngsters.last()?.ring else panic("no bird is young")
  expect world.teach(pupil, :middle, syllables_spelled(lesson)) is not none
  run(edit world, each(0, 20, 70))
  world.forget(pupil, :middle)
  if each(false, true) {
    expect world.teach(pupil, :middle, syllables_spelled("zo-wa")) is not none
  }

  for _ in 0..30 {
    run(edit world, 10)
    expect credit.singers_by_lesson(world.flock)
      .keys()
      .all(it => phrase.spell(it.syllables) == "zo-wa")
  }
}

test "an adult can't forget" {
  var world = world_after(5, Land {})
  ring = teach_first_in(edit world, 100)
  while world.youngsters.any(youngster => youngster.ring == ring) { world.step() }
  before = copy world
  world.forget(ring, :middle)
  expect world.flock == before.flock and world.youngsters == before.youngsters
}

test "an adult can't be taught" {
  var world = world_after(5, Land {})
  expect world.teach(world.flock.owners[100].ring, :middle, syllables_spelled(lesson)) is none
}

test "low notes die out where there's traffic, and live on where there's none" {
  set_time_limit(2m)
  var world = world_after(20, divided_land())
  for territory in 0..territories.count {
    if is_western(territory) { world.land.noisy.add(territory) }
  }

  run(edit world, 15 * days_per_year)
  var low_singers = List<Territory>()
  for territory in 0..territories.count {
    tune = world.flock.owners[territory].song.tune()
    if tune.any(sounds => sounds.any(sound => sound.pitch.is_low)) { low_singers.push(territory) }
  }

  expect not low_singers.any(is_western)
  expect low_singers.size > 30
}

test "every phrase was copied from the adult who owned the place where it was heard" {
  set_time_limit(2m)
  var world = World(1, divided_land([3])), history = List<Flock>()
  for _ in 0..5 * days_per_year {
    history.push(world.flock)
    world.step()
  }

  history.push(world.flock)
  for owner in world.flock.owners.filter(adult => adult.settled_on > 0) {
    for part in Part.all {
      learned = owner.song.phrase(part)
      (place, day) = (learned.learning.place, learned.learning.day)
      tutors = [history[day - 1].owners[place], history[day].owners[place]]
      expect learned.learning.ring == owner.ring
      expect tutors.any(tutor => learned.model == tutor.song.phrase(part))
    }
  }

  expect world.flock.owners.count(adult => adult.settled_on > 0) > 200
  expect singers_of_the_lesson(world).is_empty()
}

test "every hop is to a neighbor, however the land is hedged" (seed: u32, thickness: u8) {
  set_time_limit(2m)
  var rng = random.new(seed)
  hedges = territories.all_borders().filter(_ => rng.below(255) < thickness)
  world = world_after(2, Land { hedges: Set.of(hedges) }, seed)
  for owner in world.flock.owners {
    for hop in 1..owner.journey.size {
      expect world.land.neighbors(owner.journey[hop - 1]).has(owner.journey[hop])
    }
  }
}

test "birds that are hedged in all round still hand on their territories" {
  set_time_limit(2m)
  world = world_after(30, Land { hedges: Set.of(territories.all_borders()) })
  expect world.flock.owners.count(owner => owner.settled_on > 0) > 200
  expect world.youngsters.size < 150
}

test "a young bird listens to four different adults" {
  world = world_after(3, Land {})
  practiced = world.youngsters.filter(youngster => youngster.stage != :listening)
  expect practiced.size > 10
  expect practiced.all(youngster => youngster.memory.heard.size >= 3)
  expect practiced.count(youngster => youngster.memory.heard.size == 4) * 10 >= practiced.size * 9
}

test "a run of days is just that many steps" (seed: u8, days: u8) {
  set_time_limit(2m)
  var hurried = World(seed, divided_land([3])), stepped = copy hurried
  run(edit hurried, days)
  for _ in 0..days { stepped.step() }
  expect hurried.today == days
  expect hurried.flock == stepped.flock and hurried.youngsters == stepped.youngsters
}
