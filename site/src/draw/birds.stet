// Where each bird is at a moment, and what it's doing.
import math { pi, tau }
import shading { Vec2, direction, random, saturate, sin, smoothstep, vec2 }
import ../map/atlas
import ../map/geometry
import ../rules/flock { Adult }
import ../rules/ring { Ring }
import ../rules/territories { Border, Territory, border_between }
import ../rules/world { Farewell, World, farewell_days }
import ../rules/youngster { Youngster }
import ./chorus
import ./sparrow { Sparrow }
import ./spotlight { Spotlight, fading }
import ./timing { Time }

const adult_size: F32 = 1.35
const youngster_size: F32 = 1.0
pub const flight_days = 7

pub fn all(world: World, perches: [Vec2], time: Time, spotlight: Spotlight?) -> List<Sparrow> {
  var found = List<Sparrow>()
  for territory in territories.all() {
    bird = owner(world.flock.owners[territory], territory, perches[territory], time)
    found.push(faded(bird, fading(spotlight, territory)))
  }

  for farewell in world.farewells {
    bird = retiring(farewell, perches[farewell.territory], time)
    found.push(faded(bird, fading(spotlight, farewell.territory)))
  }

  for bird in world.youngsters {
    is_followed = spotlight?.trail.phrase.learning.ring == bird.ring
    amount = if is_followed { 0 } else { fading(spotlight, bird.place()) }
    found.push(faded(youngster(bird, perches, time), amount))
  }

  found
}

fn faded(bird: Sparrow, amount: F32) -> Sparrow {
  Sparrow { ..bird, opacity: bird.opacity * (1 - amount * 0.68) }
}

// A new owner hops from its spot to the perch, and grows up as it goes. The first birds, who
// alone are there from day 0, were never young.
fn owner(adult: Adult, territory: Territory, perch: Vec2, time: Time) -> Sparrow {
  flight: F32 = if adult.settled_on == 0 { 1 } else { time.progress(adult.settled_on, flight_days) }
  arrival = smoothstep(0, 1, flight)
  fidget = time.cycle(9 + F64(random(adult.ring)) * 8, random(adult.ring + 1))
  Sparrow {
    at: if arrival < 1 { spot(adult.ring, territory, perch).mix(perch, arrival) } else { perch },
    size: youngster_size + (adult_size - youngster_size) * arrival,
    facing: if fidget < 0.5 { 1 } else { -1 },
    plumage: if time.day >= F64(adult.old_from) { sparrow.elder } else { sparrow.adult },
    gape: gape(chorus.song_progress(territory, time) else 0),
    tilt: -0.7 * smoothstep(0.02, 0, (fidget - 0.7).abs()),
  }
}

// The beak opens once for each syllable.
fn gape(progress: F32) -> F32 { sin(saturate(progress / 0.4) * 6 * pi).abs() }

pub fn youngster(bird: Youngster, perches: [Vec2], time: Time) -> Sparrow {
  start = spot(bird.ring, bird.from, perches[bird.from])
  end = spot(bird.ring, bird.place(), perches[bird.place()])
  is_hatching = bird.stage == :listening and bird.memory.heard.is_empty()
  flight = time.progress(bird.turn_began, flight_days)
  perched = Sparrow {
    at: end,
    size: youngster_size * (if is_hatching { 0.2 + smoothstep(0, 1, flight) * 0.8 } else { 1 }),
    facing: facing(end, perches[bird.place()]),
    plumage: sparrow.fledgling,
    gape: if bird.stage == :practicing { sin(time.cycle(0.3) * pi) } else { 0 },
  }

  if bird.stage == :leaving {
    return flying_off(perched, time.progress(bird.turn_began, bird.stage.days_per_turn), time)
  }

  if bird.from == bird.place() or flight == 1 { return perched }
  Sparrow {
    ..perched,
    at: along_hop(start, end, border_between(bird.from, bird.place()), smoothstep(0, 1, flight)),
    facing: facing(start, end),
    height: 0.01 + flight * (1 - flight) * 8,
    wingbeat: wingbeat(time, random(bird.ring)),
  }
}

// Where the middle of a young bird's body is drawn, which in a hop is above the ground.
pub fn middle_of(bird: Youngster, perches: [Vec2], time: Time) -> Vec2 {
  youngster(bird, perches, time).body_center()
}

// A straight line could cut a third territory's corner, and seem to go through a hedge. So a hop
// bends if need be, to cross near the middle of its own border.
fn along_hop(start: Vec2, end: Vec2, border: Border, share: F32) -> Vec2 {
  (left, right) = atlas.ends_of(border)
  gate = left.mix(right, geometry.progress(start.mix(end, 0.5), left, right).clamp(0.3, 0.7))
  (before, after) = ((gate - start).length(), (end - gate).length())
  flown = share * (before + after)
  if flown < before {
    start.mix(gate, flown / before)
  } else {
    gate.mix(end, (flown - before) / after)
  }
}

fn retiring(farewell: Farewell, perch: Vec2, time: Time) -> Sparrow {
  last_seen = owner(farewell.adult, farewell.territory, perch, time)
  flying_off(last_seen, time.progress(farewell.day, farewell_days / 2), time)
}

fn flying_off(bird: Sparrow, progress: F32, time: Time) -> Sparrow {
  Sparrow {
    ..bird,
    at: bird.at + vec2(bird.facing * progress * progress * 5, 0),
    height: 0.01 + progress * 6,
    wingbeat: wingbeat(time, bird.at.x),
    gape: 0,
    opacity: smoothstep(1, 0.2, progress),
  }
}

fn wingbeat(time: Time, offset: F32) -> F32 { sin(time.cycle(0.17, offset) * tau) }

fn facing(from: Vec2, toward: Vec2) -> F32 {
  if toward.x < from.x { -1 } else { 1 }
}

// Each young bird has a spot of its own in a territory, to one side of the owner. It's never over
// the border, where the bird would seem to have crossed a hedge.
fn spot(ring: Ring, territory: Territory, perch: Vec2) -> Vec2 {
  side: F32 = if ring % 2 == 0 { 1 } else { -1 }
  beside = perch + direction(random(ring) * 1.2 - 0.1) * vec2(side * 3.5, 3)
  atlas.kept_inside(territory, beside, margin: youngster_size)
}
