import random
import shading { vec2 }
import ../draw/birds
import ../draw/sparrow { Sparrow }
import ../map/landscape { Landscape }
import ../map/opening { burdocks_ring, holly, near_holly }
import ../rules/land { Land }
import ../rules/songbook { syllables_spelled }
import ../rules/territories { Territory }
import ../rules/world { run }

// A hedge from coast to coast parts these birds into west and east.
fn divided(x: F32) -> (Landscape, World, Set<Territory>) {
  var landscape = Landscape()
  landscape.plant_hedge(vec2(x, 0), vec2(x, 138))
  var world = World(1, landscape.land())
  run(edit world, 300)
  (landscape, world, Set.of(territories.all().filter(it => atlas.home(it).x < x)))
}

fn now(world: World) -> Time { Time { day: F64(world.today), seconds: 0 } }

// The bird that a touch would teach an opening to.
fn nearest_to(place: Vec2, world: World, perches: [Vec2], time: Time) -> Youngster? {
  :pupil(bird) = choose(place, :opening, world, perches, time) else return none
  bird
}

test "a touch right beside a hedge only teaches a bird on its own side, or one that it's on" {
  (landscape, world, west) = divided(F32(each(40, 65, 90, 115, 140)))
  var lessons = 0
  for hedge in landscape.hedges {
    (start, end) = atlas.ends_of(hedge)
    for side in [hedge.first, hedge.second] {
      for tenths in 1..10 {
        foot = start.mix(end, F32(tenths) / 10)
        touch = foot.mix(atlas.home(side), 0.1)
        pupil = nearest_to(touch, world, landscape.perches, now(world)) else continue
        is_on_it = is_drawn_at(birds.youngster(pupil, landscape.perches, now(world)), touch)
        expect west.has(pupil.place()) == west.has(side) or is_on_it
        lessons += 1
      }
    }
  }

  expect lessons > 300
}

test "a touch on a young bird teaches that bird, even if it's hedged in all round" {
  (landscape, world, _) = divided(90)
  var penned = copy world
  penned.set_land(Land { hedges: Set.of(territories.all_borders()) })
  perched = world.youngsters.filter(
    bird => bird.stage != :leaving and bird.turn_began + birds.flight_days <= world.today
  )
  expect perched.size > 30
  for bird in perched {
    touch = birds.youngster(bird, landscape.perches, now(world)).at
    expect nearest_to(touch, world, landscape.perches, now(world))?.ring == bird.ring
    expect nearest_to(touch, penned, landscape.perches, now(world))?.ring == bird.ring
  }
}

test "a lesson carries for three hops, to any young bird that hasn't given up" {
  (landscape, world, _) = divided(90)
  for territory in territories.all() {
    var heard: List<Territory> = [territory]
    for _ in 0..3 {
      heard = Set.of(heard + heard.flat_map(it => world.land.neighbors(it))).keys()
    }

    expect world.pupils_in_earshot(territory).map(bird => bird.ring)
      == world.youngsters
        .filter(bird => bird.stage != :leaving and heard.has(bird.place()))
        .map(bird => bird.ring)
  }

  expect nearest_to(vec2(1, 1), world, landscape.perches, now(world)) is none
}

test "a touch on a young bird that has just set off teaches it, though a new hedge is in its way" {
  (landscape, world, _) = divided(90)
  bird = world.youngsters.first_where(it => it.turn_began == world.today and it.from != it.place())
    else panic("none is setting off")
  var penned = copy world
  penned.set_land(Land { hedges: Set.of(territories.all_borders()) })
  touch = birds.youngster(bird, landscape.perches, now(world)).body_center()
  expect nearest_to(touch, penned, landscape.perches, now(world))?.ring == bird.ring
}

test "a touch on any young bird that can learn teaches it, wherever it's drawn" (
  seed: u8,
  thickness: u8,
) {
  set_time_limit(2m)
  var rng = random.new(seed)
  hedges = territories.all_borders().filter(_ => rng.below(255) < thickness)
  var world = World(seed, Land { hedges: Set.of(hedges) })
  run(edit world, 60)
  (perches, time) = (Landscape().perches, Time { ..now(world), day: 60 + rng.float() })
  for bird in world.youngsters.filter(it => it.stage != :leaving) {
    touch = birds.youngster(bird, perches, time).body_center()
    expect nearest_to(touch, world, perches, time)?.ring == bird.ring
  }
}

const tro_wa: Syllables = syllables_spelled("tro-wa")

test "touches on the ground go to each bird in earshot, nearest first, and are then refused" {
  set_time_limit(2m)
  var world = opening.world()
  (perches, place) = (opening.landscape().perches, near_holly)
  in_earshot = world.pupils_in_earshot(atlas.territory_at(place) else panic("that's at sea"))
    .sorted_by(bird => (birds.youngster(bird, perches, now(world)).body_center() - place).length())
  expect in_earshot.size == 11
    and in_earshot[..2].map(bird => bird.ring) == [holly.ring, burdocks_ring]

  // Lessons for one part don't get in the way of those for the next.
  for part in Part.all {
    for expected in in_earshot {
      :pupil(bird) = choose(place, part, world, perches, now(world)) else panic("it was refused")
      expect bird.ring == expected.ring and world.teach(bird.ring, part, tro_wa) is not none
    }

    expect choose(place, part, world, perches, now(world)) is :all_have_one
  }

  expect choose(vec2(1, 1), :opening, world, perches, now(world)) is :none_in_earshot
}

test "a touch on the body, head or tail of a bird that has a lesson never goes to another bird" (
  seed: u8,
  part: Part,
) {
  set_time_limit(2m)
  var world = World(seed, Land {})
  run(edit world, 60)
  (perches, time) = (Landscape().perches, now(world))
  drawn = world.youngsters.map(bird => birds.youngster(bird, perches, time))
  for at, ring in world.youngsters.map(bird => bird.ring) {
    center = drawn[at].body_center()
    if drawn.count(other => (other.body_center() - center).length() < 3) > 1 { continue }
    _ = world.teach(ring, part, tro_wa)
    for offset in [vec2(0, 0), vec2(0.8, -0.8), vec2(-1.15, -0.27)] {
      touch = center + offset * vec2(drawn[at].facing, 1) * drawn[at].size
      expect choose(touch, part, world, perches, time) == :has_one(ring, tro_wa)
    }

    expect choose(center + vec2(0, 1.2), part, world, perches, time) is not :has_one(_, _)
  }
}

// The shader says where a bird is drawn. One that's flying off counts however far it has faded.
fn is_drawn_at(bird: Sparrow, place: Vec2) -> Bool {
  Sparrow { ..bird, opacity: 1 }.color_at(place, 0.01) is some(color) and color.a > 0.5
}

// The ring of the bird that a choice is about, whether it's taught or it refuses.
fn ring_in(choice: Choice) -> Ring? {
  match choice {
    :pupil(bird) => bird.ring
    :has_one(ring, _) | :has_given_up(ring) => ring
    :all_have_one | :none_in_earshot => none
  }
}

test "a touch on any part of any young bird means it, or a nearer one that's drawn there too" {
  set_time_limit(5m)
  var world = opening.world(), overlaps = 0, on_leavers = 0
  perches = opening.landscape().perches
  for day in 0..12 {
    run(edit world, 5)
    _ = world.teach(world.youngsters[day].ring, :opening, tro_wa)
    time = Time { day: F64(world.today) + F64(day) / 12, seconds: F64(day) }
    drawn = world.youngsters.map(bird => (bird, birds.youngster(bird, perches, time)))
    for (_, picture) in drawn {
      nearby = drawn.filter(((_, it)) => (it.body_center() - picture.body_center()).length() < 5)
      for k in 0..81 {
        touch = picture.body_center() + vec2(F32(k % 9 - 4), F32(k / 9 - 4)) * 0.31
        under = nearby.filter(((_, it)) => is_drawn_at(it, touch))
        (meant, _) = under.min_by(((_, it)) => (it.body_center() - touch).length()) else continue
        choice = choose(touch, :opening, world, perches, time)
        expect ring_in(choice) == meant.ring
        expect (choice is :pupil(_)) == (meant.stage != :leaving and meant.memory.taught.size == 0)
        if under.size > 1 { overlaps += 1 }
        if meant.stage == :leaving { on_leavers += 1 }
      }
    }
  }

  expect overlaps > 100 and on_leavers > 20
}
