import random
import shading { vec2 }
import ../map/landscape { Landscape }
import ../rules/land { Land }
import ../rules/territories { Territory }

// A hedge from coast to coast parts these birds into west and east.
fn divided(x: F32) -> (Landscape, World, Set<Territory>) {
  var landscape = Landscape()
  landscape.plant_hedge(vec2(x, 0), vec2(x, 138))
  var world = World(1, landscape.land())
  world.run(300)
  (landscape, world, Set.of(territories.all().filter(it => atlas.home(it).x < x)))
}

fn now(world: World) -> Time { Time { day: F64(world.today), seconds: 0 } }

test "a touch right beside a hedge only teaches a bird on its own side" {
  (landscape, world, west) = divided(F32(each(40, 65, 90, 115, 140)))
  var lessons = 0
  for hedge in landscape.hedges {
    (start, end) = atlas.ends_of(hedge)
    for side in [hedge.first, hedge.second] {
      for tenths in 1..10 {
        foot = start.mix(end, F32(tenths) / 10)
        touch = foot.mix(atlas.home(side), 0.1)
        pupil = nearest_to(touch, world, landscape.perches, now(world)) else continue
        expect west.has(pupil.place()) == west.has(side)
        lessons += 1
      }
    }
  }

  expect lessons > 300
}

test "a touch on a young bird teaches that bird, even if it's hedged in all round" {
  (landscape, world, _) = divided(90)
  var penned = copy world
  penned.set_land(Land { hedges: Set.of(territories.all_borders()) })
  perched = world.youngsters.filter(
    bird => bird.stage != :leaving and bird.turn_began + birds.flight_days <= world.today
  )
  expect perched.size > 30
  for bird in perched {
    touch = birds.youngster(bird, landscape.perches, now(world)).at
    expect nearest_to(touch, world, landscape.perches, now(world))?.ring == bird.ring
    expect nearest_to(touch, penned, landscape.perches, now(world))?.ring == bird.ring
  }
}

test "a lesson carries for three hops, to any young bird that hasn't given up" {
  (landscape, world, _) = divided(90)
  for territory in territories.all() {
    var heard: List<Territory> = [territory]
    for _ in 0..3 {
      heard = Set.of(heard + heard.flat_map(it => world.land.neighbors(it))).keys()
    }

    expect world.pupils_in_earshot(territory).map(bird => bird.ring)
      == world.youngsters
        .filter(bird => bird.stage != :leaving and heard.has(bird.place()))
        .map(bird => bird.ring)
  }

  expect nearest_to(vec2(1, 1), world, landscape.perches, now(world)) is none
}

test "a touch on a young bird that has just set off teaches it, though a new hedge is in its way" {
  (landscape, world, _) = divided(90)
  bird = world.youngsters.first_where(it => it.turn_began == world.today and it.from != it.place())
    else panic("none is setting off")
  var penned = copy world
  penned.set_land(Land { hedges: Set.of(territories.all_borders()) })
  touch = birds.youngster(bird, landscape.perches, now(world)).body_center()
  expect nearest_to(touch, penned, landscape.perches, now(world))?.ring == bird.ring
}

test "a touch on any young bird that can learn teaches it, wherever it's drawn" (
  seed: u8,
  thickness: u8,
) {
  set_time_limit(2m)
  var rng = random.new(seed)
  hedges = territories.all_borders().filter(_ => rng.below(255) < thickness)
  var world = World(seed, Land { hedges: Set.of(hedges) })
  world.run(60)
  (perches, time) = (Landscape().perches, Time { ..now(world), day: 60 + rng.float() })
  for bird in world.youngsters.filter(it => it.stage != :leaving) {
    touch = birds.youngster(bird, perches, time).body_center()
    expect nearest_to(touch, world, perches, time)?.ring == bird.ring
  }
}
