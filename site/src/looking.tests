// Helpers for the tests that open the page and look at its picture.
import shading { Rgb, Vec2, Vec3, ln, srgb, vec2 }
import test_tabs { BrowserTab, TestColor, css, open_blank_tab, wait }
import ./draw/birds
import ./draw/bubbles { Bubble }
import ./draw/chorus
import ./draw/hedges
import ./draw/palette
import ./draw/singer
import ./draw/timing { Time }
import ./draw/traffic
import ./map/landscape { Landscape }
import ./map/lens { Lens }
import ./map/opening
import ./rules/song { Part }
import ./rules/territories { Territory }
import ./rules/trail { Trail }
import ./rules/world { World }

pub const canvas = css("canvas")
pub const slider = "Year shown"

pub const opening_time = Time { day: 6000, seconds: 0 }

// Where Holly, ring 4733, is on the opening day, and some ground that it's the nearest young bird
// to.
pub const holly: Vec2 = vec2(138.4, 33.3)
pub const near_holly: Vec2 = vec2(135, 40)

// Whether no bubble and no young bird is in the way of a place.
pub fn is_in_the_open(place: Vec2, world: World) -> Bool {
  perches = opening.landscape().perches
  chicks = world.youngsters.map(bird => birds.youngster(bird, perches, opening_time))
  chorus.solos(world, perches, opening_time).all(solo => (solo.bubble.center - place).length() > 10)
    and chicks.all(chick => (chick.body_center() - place).length() > 3)
}

// Opens the page with its world standing still on the opening day. The GPU is slow in a test, so
// the page only draws when `develop` asks it to.
pub fn open_paused(has_touch_screen: Bool = false) -> BrowserTab {
  tab = open_blank_tab()
  tab.add_gpu()
  if has_touch_screen { tab.add_touch_screen() }
  tab.resize(1200, 720)
  tab.visit("/")
  tab.set_gpu_drawing(false)
  tab.click("Pause")
  wait(50ms)
  tab
}

pub fn develop(tab: BrowserTab) {
  tab.set_gpu_drawing(true)
  wait(34ms)
  tab.set_gpu_drawing(false)
}

pub fn on_screen(tab: BrowserTab, place: Vec2) -> (F64, F64) {
  box = tab.bounding_box(canvas)
  Lens { width: box.width, height: box.height }.to_screen(place)
}

pub fn color_at(tab: BrowserTab, place: Vec2) -> TestColor {
  (x, y) = on_screen(tab, place)
  tab.color_at(canvas, x, y)
}

// How far apart two colors are, in the channel where they differ most, from 0 to 255.
pub fn difference(seen: TestColor, expected: Rgb) -> F32 {
  bytes = expected.to_srgb() * 255
  max(
    (F32(seen.r) - bytes.r).abs(),
    max((F32(seen.g) - bytes.g).abs(), (F32(seen.b) - bytes.b).abs()),
  )
}

// Paint varies in thickness, which changes how much light it absorbs but not which kinds.
pub fn is_painted(seen: TestColor, pigment: Rgb) -> Bool {
  color = srgb(u32(seen.r) << 16 | u32(seen.g) << 8 | u32(seen.b))
  (found, wanted) = (absorbed_by(color), absorbed_by(pigment))
  found.length() > 0.2 and (found.normalize_or_zero() - wanted.normalize_or_zero()).length() < 0.05
}

fn absorbed_by(color: Rgb) -> Vec3 { (color / palette.paper).map(ln).opaque().xyz() }

pub fn is_leafy(seen: TestColor) -> Bool { seen.r < seen.g and seen.b < seen.g and seen.r < 125 }

pub fn is_yellow(seen: TestColor) -> Bool { seen.r > 170 and seen.r > seen.g > seen.b + 45 }

pub fn dark_bush_near(place: Vec2, landscape: Landscape) -> Vec2 {
  hedges.bushes(landscape.hedges)
      .filter(it => it.vigor < 0.3)
      .min_by(it => (it.center - place).length())?.center
    else panic("there's no hedge")
}

// A bush of the hedge that this stroke would plant, near its end.
pub fn bush_of(stroke: [Vec2]) -> Vec2 {
  var planted = Landscape()
  planted.plant_hedge(stroke[0], stroke[1])
  dark_bush_near(stroke[1], planted)
}

pub fn are_leafy(tab: BrowserTab, bushes: [Vec2]) -> List<Bool> {
  develop(tab)
  bushes.map(bush => is_leafy(color_at(tab, bush)))
}

pub fn singers_bubble(world: World, perches: [Vec2], home: Territory, traced: Part) -> Bubble {
  owner = world.flock.owners[home]
  trail = Trail.of(owner.song.phrase(traced), traced, owner.journey, world.flock)
  singer.bubble_of(owner, home, trail, perches, world.today)
}

// This adds up enough pixels to be sure of crossing a line of hatching.
pub fn brightness_down_from(tab: BrowserTab, top: Vec2) -> Int {
  (x, y) = on_screen(tab, top)
  List.filled_by(8, k => Int(tab.color_at(canvas, x, y + F64(k)).g)).sum()
}

// A car may be in one of the two lanes.
pub fn is_paved(tab: BrowserTab, place: Vec2) -> Bool {
  [vec2(0, -0.6), vec2(0, 0.6)].any(
    lane => difference(color_at(tab, place + lane), traffic.tarmac) < 5
  )
}

pub fn point_at(tab: BrowserTab, place: Vec2) {
  (x, y) = on_screen(tab, place)
  tab.point_at(canvas, x, y)
}

// With one place, this is a tap.
pub fn drag_through(tab: BrowserTab, places: [Vec2]) {
  point_at(tab, places[0])
  tab.pointer_down()
  for place in places[1..] { point_at(tab, place) }
  tab.pointer_up()
}

pub fn tool_in_hand(tab: BrowserTab) -> List<Text> { tab.texts(css(".tools [aria-pressed=true]")) }

pub fn tip_of_undo(tab: BrowserTab) -> Text? { tab.attribute("Undo", "data-tip") }

// The lessons on the card that's open, as their buttons are labeled.
pub fn lessons_shown(tab: BrowserTab) -> List<Text> {
  List.filled_by(tab.count(css(".heard > li > .tile")), row => {
    tab.name_of(css(".heard > li:nth-child({row + 1}) > .tile"))
  })
}

pub fn clear_the_land(tab: BrowserTab) {
  tab.click("Clear the land")
  tab.click("Clear it")
}

pub fn start_a_new_flock(tab: BrowserTab) {
  tab.click("New flock")
  tab.click("Start again")
}

pub fn choose_year(tab: BrowserTab, year: Int) { tab.type(slider, "{year}") }

// The timeline's first and last years. Today is one stop further on.
pub fn timeline_years(tab: BrowserTab) -> (Int, Int) {
  (first, today) = (tab.attribute(slider, "min")?.to_int(), tab.attribute(slider, "max")?.to_int())
  (first else panic("it has no first year"), (today else panic("it has no last")) - 1)
}

// What the timeline is set to, such as "Year 30" or "Today".
pub fn timeline_stop(tab: BrowserTab) -> Text? { tab.attribute(slider, "aria-valuetext") }

// Hurries on, at half a year a frame, and pauses in that year.
pub fn run_into(tab: BrowserTab, year: Int) {
  tab.set_frame_rate(4)
  tab.press_in("Faster", "enter")
  wait(500ms * max(year - timeline_years(tab).1 - 2, 0))
  for _ in 0..12 {
    if timeline_years(tab).1 < year { wait(250ms) }
  }

  tab.press_in("Pause", "enter")
  tab.set_frame_rate(60)
  wait(250ms)
  expect tab.texts(css(".year")) == ["Year {year}"]
}

// Whether each of some bushes, from all over the opening land, and its road are there to be seen.
pub fn land_shown(tab: BrowserTab) -> Set<Bool> {
  (world, landscape) = (opening.world(), opening.landscape())
  bushes = hedges.bushes(landscape.hedges)
    .filter(bush => bush.vigor < 0.1 and is_in_the_open(bush.center, world))
  develop(tab)
  leafy = List.filled_by(6, k => is_leafy(color_at(tab, bushes[k * bushes.size / 6].center)))
  Set.of(leafy + [is_paved(tab, landscape.roads[0].points[3])])
}

// Whether the commonest songs are those of an island that has been left alone.
pub fn is_untouched_year_71(tab: BrowserTab) -> Bool {
  is_year_71_with(tab, 19, [37, 36, 34, 28, 17, 16])
}

pub fn is_year_71_with(tab: BrowserTab, songs: Int, commonest: [Int]) -> Bool {
  tab.texts(css(".dialects h3")) == ["Commonest of {songs} songs in year 71"]
    and tab.texts(css(".dialects .count")) == commonest.map(birds => "{birds} birds")
}

pub fn go_on_from(tab: BrowserTab, year: Int) {
  choose_year(tab, year)
  tab.click("Go on from here")
  tab.click("Go on")
}

// Teaches the phrase that's composed, which is at first the opening "tro-wa".
pub fn teach_at(tab: BrowserTab, place: Vec2) {
  tab.click("Teach")
  drag_through(tab, [place])
}

// The diary's lines, each as its year, its work and any counts.
pub fn diary_lines(tab: BrowserTab) -> List<Text> {
  List.filled_by(tab.count(css(".diary li")), row => {
    tab.texts(css(".diary li:nth-child({row + 1}) :is(time, .work, .standing)")).join(" | ")
  })
}

pub fn marked_years(tab: BrowserTab) -> List<Int> {
  List.filled_by(tab.count(css(".marks span")), k => {
    label = tab.name_of(css(".marks span:nth-child({k + 1})"))
    label.strip_prefix("Your work in year ")?.to_int() else panic("a mark has no year")
  })
}
