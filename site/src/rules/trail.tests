import random
import ./land { Land }
import ./phrase { Learning }
import ./song { Part }
import ./songbook { syllables_spelled }
import ./story
import ./territories
import ./world { World, run }

// The viewer teaches bird 0 in territory 0. Each bird then settles one territory further east, and
// is heard there by the next one, a year later. Bird 3 listens beside a road.
fn handed_down(birds: Size) -> Frozen<Phrase> {
  var rng = random.new(1)
  learning = Learning { ring: 0, day: 0, place: 0 }
  var latest = Frozen.of(Phrase.taught(syllables_spelled("zoo-tree"), learning))
  for pupil in 1..=birds {
    next = Learning { ring: pupil, day: pupil * 100, place: pupil }
    latest = Frozen.of(Phrase.copied(latest, [pupil - 1, pupil], next, pupil == 3, edit rng))
  }

  latest
}

fn story_of(birds: Size) -> List<(Int?, Text)> {
  sung = handed_down(birds)
  story.tell(legs_of(sung, [birds]), sung).map(line => (line.year, line.text))
}

test "a trail has a leg for each syllable, from where it began" {
  legs = legs_of(handed_down(7), [8, 7, 23, 22, 23, 24])
  expect legs.map(leg => (leg.beats, leg.copies)) == [([1], 3), ([0], 4)]
  expect legs.map(leg => leg.way) == [[0, 1, 2, 3], [3, 4, 5, 6, 7, 23, 24]]
}

test "a story tells who began each syllable, and who handed it down" {
  expect story_of(0) == [(1, "You taught “zoo-tree” to Alder.")]
  expect story_of(1)
    == [(1, "You taught “zoo-tree” to Alder."), (2, "Barley learned it from Alder.")]
  expect story_of(7) == [
    (1, "You taught “tree” to Alder."),
    (none, "Handed down through 2 birds."),
    (4, "Bracken lost “zoo” in the traffic, and sang “zi”."),
    (none, "Handed down through 3 birds."),
    (8, "Campion learned it from Burdock."),
  ]
}

test "in a real world, every trail is unbroken from its source to its singer" {
  set_time_limit(2m)
  var world = World(each(1, 2), Land { noisy: Set.of([100, 101, 102]) })
  run(edit world, 4000)
  for territory in territories.all() {
    owner = world.flock.owners[territory]
    for part in Part.all {
      legs = legs_of(owner.song.phrase(part), owner.journey)
      expect legs.all(leg => leg.way[0] == leg.source.learning.place)
      expect legs.flat_map(leg => leg.beats).sorted() == [0, 1]
      expect not story.tell(legs, owner.song.phrase(part)).is_empty()

      way = without_loops(legs.flat_map(leg => leg.way))
      expect way.last() == territory
      for hop in 1..way.size { expect territories.adjoining(way[hop - 1]).has(way[hop]) }
    }
  }
}

test "a trail branches to everyone who sings the same phrase in that part, and to nobody else" {
  set_time_limit(2m)
  var world = World(1, Land {})
  run(edit world, 1500)
  owners = world.flock.owners
  for territory in 0..territories.count by 9 {
    part = Part.all[territory / 9 % 3]
    sung = owners[territory].song.phrase(part)
    trail = Trail.of(sung, part, owners[territory].journey, world.flock)
    singers = territories.all().filter(it => owners[it].song.tune()[Int(part)] == sung.syllables)
    expect trail.singers.keys().sorted() == singers
    expect trail.branches.filter_map(way => way.last()).sorted() == singers
    for way in trail.branches {
      theirs = owners[way[way.size - 1]].song.phrase(part)
      newer = [source_of(theirs, 0).learning, source_of(theirs, 1).learning].max_by(it => it.day)
      expect way[0] == newer?.place
    }
  }
}
