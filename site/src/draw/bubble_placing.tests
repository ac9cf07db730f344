import random
import shading { vec2 }
import ../map/atlas
import ../map/landscape { Landscape }
import ../map/lens { Lens }
import ../map/opening
import ../rules/song { Part }
import ../rules/world { World, run }
import ./badges
import ./palette { crimson }
import ./threads

// This asks the shader, so it counts the bubble's tail and its shadow too.
fn touches(bubble: Bubble, place: Vec2) -> Bool {
  bubble.color_at(place, 0.01) is some(color) and color.a > 0.01
}

// Places all over a square, out to its edges.
fn all_over(center: Vec2, half_side: F32) -> List<Vec2> {
  List.filled_by(25, k => center + vec2(F32(k % 5 - 2), F32(k / 5 - 2)) * half_side / 2)
}

fn hides_a_badge(bubble: Bubble, trail: Trail, perches: [Vec2]) -> Bool {
  badges.along(trail, perches).any(badge => {
    (all_over(badge.glyph.center, 2.04) + all_over(badge.glyph.center, 2.24)).any(place => {
      touches(bubble, place) and badge.color_at(place, 0.01) is some(color) and color.a > 0.5
    })
  })
}

fn hides_the_thread(bubble: Bubble, trail: Trail, perches: [Vec2]) -> Bool {
  threads.segments(Trail { ..trail, branches: [] }, perches, 2)
    .filter(piece => piece.color.rgb() == crimson)
    .any(piece => [piece.from, piece.from.mix(piece.to, 0.5)].any(place => touches(bubble, place)))
}

// It's on the map, at its full size, clear of a desktop's zoom buttons, and points at its singer
// from nearby without covering it.
fn is_easy_to_use(bubble: Bubble, perch: Vec2) -> Bool {
  centers = bubble.glyphs.map(glyph => bubble.center + glyph.center * bubble.scale)
  bubble.scale == 1.25
    and centers.all(it => 2 < it.x < atlas.size.x - 2 and 2 < it.y < atlas.size.y - 2)
    and centers.all(it => Lens { width: 870, height: 603 }.shows(it))
    and centers.any(it => (it - perch).length() < 24)
    and centers.filter_map(it => bubble.part_at(it)).size == 6
    and ((bubble.leader().last()?.to else bubble.speaker) - perch).length() < 2
    and not all_over(perch, 1.2).any(place => touches(bubble, place))
}

// Traces each phrase of each owner's song, and of any that it practiced, and counts the traces in
// which its bubble hides a badge, hides some of the thread, or is hard to use.
fn faults_in(world: World, perches: [Vec2], with_practice: Bool = false) -> (Int, Int, Int) {
  var faults = (0, 0, 0)
  for home, owner in world.flock.owners {
    songs = if with_practice { owner.auditions.map(it => it.song) } else { [owner.song] }
    for sung in songs {
      for part in Part.all {
        trail = Trail.of(sung.phrase(part), part, owner.journey, world.flock)
        bubble = for_singer(owner, home, trail, perches, world.today)
        if hides_a_badge(bubble, trail, perches) { faults.0 += 1 }
        if hides_the_thread(bubble, trail, perches) { faults.1 += 1 }
        if not is_easy_to_use(bubble, perches[home]) { faults.2 += 1 }
      }
    }
  }

  faults
}

test "a singer's bubble hides no badge and no thread, on the opening day or in an early year" {
  set_time_limit(5m)
  island = opening.history().first_day_of(each(61, 5, 1)) else panic("that year has gone")
  expect faults_in(island.world, island.landscape.perches) == (0, 0, 0)
}

test "a singer's bubble hides no path of a phrase that was only practiced, whatever the land" {
  set_time_limit(5m)
  seed = each(1..=4)
  var rng = random.new(seed), landscape = Landscape()
  for k in 0..seed * 4 {
    ends = List.filled_by(2, _ => vec2(F32(rng.float()), F32(rng.float())) * atlas.size)
    if k % 4 == 0 {
      landscape.lay_road([ends[0], ends[1]])
    } else {
      landscape.plant_hedge(ends[0], ends[1])
    }
  }

  var world = World(seed, landscape.land())
  run(edit world, seed * seed * 400)
  expect faults_in(world, landscape.perches, with_practice: true) == (0, 0, 0)
}

test "a bubble stays where it was unless it's in the way, and seldom moves between its phrases" {
  set_time_limit(5m)
  (world, perches) = (opening.world(), opening.landscape().perches)
  var restless = 0
  for home, owner in world.flock.owners {
    usual = Bubble.of(owner.song, perches[home], 1.25, world.today)
    expect for_singer(owner, home, none, perches, world.today) == usual

    trails = Part.all.map(it => Trail.of(owner.song.phrase(it), it, owner.journey, world.flock))
    centers = trails.map(trail => for_singer(owner, home, trail, perches, world.today).center)
    is_from_the_south = trails
      .flat_map(it => it.legs)
      .all(leg => leg.way.all(it => it == home or perches[it].y > perches[home].y + 4))
    if is_from_the_south and perches[home].y > 14 { expect centers.all(it => it == usual.center) }
    if centers.any(it => it != centers[0]) { restless += 1 }
  }

  expect restless < world.flock.owners.size / 8
}
