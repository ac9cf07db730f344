// Reading the map's pixels, and knowing where to look.
import shading { Rgb, Vec2, Vec3, ln, srgb, vec2 }
import test_tabs { BrowserTab, TestColor, wait }
import ../draw/birds
import ../draw/bubble_placing
import ../draw/bubbles { Bubble }
import ../draw/chorus
import ../draw/hedges
import ../draw/palette
import ../draw/traffic
import ../map/landscape { Landscape }
import ../map/opening { opening_time }
import ../rules/song { Part }
import ../rules/territories { Territory }
import ../rules/trail { Trail }
import ../rules/world { World }
import ./page { canvas, on_screen }

pub fn develop(tab: BrowserTab) {
  tab.set_gpu_drawing(true)
  wait(34ms)
  tab.set_gpu_drawing(false)
}

pub fn color_at(tab: BrowserTab, place: Vec2) -> TestColor {
  (x, y) = on_screen(tab, place)
  tab.color_at(canvas, x, y)
}

// How far apart two colors are, in the channel where they differ most, from 0 to 255.
pub fn difference(seen: TestColor, expected: Rgb) -> F32 {
  bytes = expected.to_srgb() * 255
  max(
    (F32(seen.r) - bytes.r).abs(),
    max((F32(seen.g) - bytes.g).abs(), (F32(seen.b) - bytes.b).abs()),
  )
}

// Paint varies in thickness, which changes how much light it absorbs but not which kinds.
pub fn is_painted(seen: TestColor, pigment: Rgb) -> Bool {
  color = srgb(u32(seen.r) << 16 | u32(seen.g) << 8 | u32(seen.b))
  (found, wanted) = (absorbed_by(color), absorbed_by(pigment))
  found.length() > 0.2 and (found.normalize_or_zero() - wanted.normalize_or_zero()).length() < 0.05
}

fn absorbed_by(color: Rgb) -> Vec3 { (color / palette.paper).map(ln).opaque().xyz() }

pub fn is_leafy(seen: TestColor) -> Bool { seen.r < seen.g and seen.b < seen.g and seen.r < 125 }

pub fn is_yellow(seen: TestColor) -> Bool { seen.r > 170 and seen.r > seen.g > seen.b + 45 }

// A car may be in one of the two lanes.
pub fn is_paved(tab: BrowserTab, place: Vec2) -> Bool {
  [vec2(0, -0.6), vec2(0, 0.6)].any(
    lane => difference(color_at(tab, place + lane), traffic.tarmac) < 5
  )
}

// This adds up enough pixels to be sure of crossing a line of hatching.
pub fn brightness_down_from(tab: BrowserTab, top: Vec2) -> Int {
  (x, y) = on_screen(tab, top)
  List.filled_by(8, k => Int(tab.color_at(canvas, x, y + F64(k)).g)).sum()
}

pub fn are_leafy(tab: BrowserTab, bushes: [Vec2]) -> List<Bool> {
  develop(tab)
  bushes.map(bush => is_leafy(color_at(tab, bush)))
}

// Whether each of some bushes, from all over the opening land, and its road are there to be seen.
pub fn land_shown(tab: BrowserTab) -> Set<Bool> {
  (world, landscape) = (opening.world(), opening.landscape())
  bushes = hedges.bushes(landscape.hedges)
    .filter(bush => bush.vigor < 0.1 and is_in_the_open(bush.center, world))
  develop(tab)
  leafy = List.filled_by(6, k => is_leafy(color_at(tab, bushes[k * bushes.size / 6].center)))
  Set.of(leafy + [is_paved(tab, landscape.roads[0].points[3])])
}

// Whether no bubble and no young bird is in the way of a place.
pub fn is_in_the_open(place: Vec2, world: World) -> Bool {
  perches = opening.landscape().perches
  chicks = world.youngsters.map(bird => birds.youngster(bird, perches, opening_time))
  chorus.solos(world, perches, opening_time).all(solo => (solo.bubble.center - place).length() > 10)
    and chicks.all(chick => (chick.body_center() - place).length() > 3)
}

pub fn dark_bush_near(place: Vec2, landscape: Landscape) -> Vec2 {
  hedges.bushes(landscape.hedges)
      .filter(it => it.vigor < 0.3)
      .min_by(it => (it.center - place).length())?.center
    else panic("there's no hedge")
}

// A bush of the hedge that this stroke would plant, near its end.
pub fn bush_of(stroke: [Vec2]) -> Vec2 {
  var planted = Landscape()
  planted.plant_hedge(stroke[0], stroke[1])
  dark_bush_near(stroke[1], planted)
}

pub fn singers_bubble(world: World, perches: [Vec2], home: Territory, traced: Part) -> Bubble {
  owner = world.flock.owners[home]
  trail = Trail.of(owner.song.phrase(traced), traced, owner.journey, world.flock)
  bubble_placing.for_singer(owner, home, trail, perches, world.today)
}
