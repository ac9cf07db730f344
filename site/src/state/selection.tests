import shading { Vec2, vec2, white }
import test_tabs { BrowserTab, TestColor, css, role, open_blank_tab, wait }
import ../draw/birds
import ../draw/hedges
import ../draw/notes
import ../draw/palette
import ../draw/timing { Time }
import ../map/atlas
import ../map/opening { holly, near_holly }
import ../rules/songbook { syllables_spelled }
import ../rules/world { World, run_to }
import ../testing/acting {
  choose_year, drag_through, go_on_from, run_into, start_a_new_flock, tap_by_finger, teach_at,
}
import ../testing/boxes { is_inside, window_of }
import ../testing/looking { color_at, develop, difference }
import ../testing/page { canvas, first_listed_phrase, open_on_a_phone, open_paused, slider }
import ../testing/reading {
  diary_lines, hollys_line, lessons_shown, timeline_stop, timeline_years, tool_in_hand,
}

with test_tabs

const line = css(".diary button")

fn is_chosen(tab: BrowserTab) -> Bool { tab.attribute(line, "aria-pressed") == "true" }

// A spot in a territory that's clear of the clutter, and that would be between two stripes.
fn bare_spot(territory: Territory, clutter: [Vec2]) -> Vec2 {
  home = atlas.home(territory).map(it => (it / 3).round() * 3)
  List
      .filled_by(81, k => home + vec2(1, -1) * F32(k % 9 - 4) + vec2(1.5, 1.5) * F32(k / 9 - 4))
      .filter(spot => atlas.depth_in(territory, spot) > 1.3)
      .max_by(spot => clutter.map(it => (it - spot).length()).min() else 0)
    else panic("a territory has no room")
}

// How many territories are painted solid gold, and how many in stripes. A pixel is slow to read, so
// this tries all whose opening sounds at all like the lesson, and a few more. The fields' own test
// counts them all.
fn lit_counts(tab: BrowserTab, world: World) -> (Int, Int) {
  (landscape, time) = (opening.landscape(), Time { day: F64(world.today), seconds: 0 })
  clutter = birds.all(world, landscape.perches, time, none).map(bird => bird.body_center())
    + notes.in_the_air(world, landscape.perches, time).map(note => note.center)
    + hedges.bushes(landscape.hedges).map(bush => bush.center)
    + landscape.roads[0].points
  given = syllables_spelled("tro-wa")
  tried = territories.all().filter(it => {
    sung = world.flock.owners[it].song.phrase(:opening).syllables
    sung[0] == given[0] or sung[1] == given[1] or it % 29 == 27
  })

  develop(tab)
  seen = tried.map(territory => color_at(tab, bare_spot(territory, clutter)))
  (seen.count(it => difference(it, palette.gold) < 8), seen.count(it => difference(it, white) < 8))
}

test "a lesson's line lights just its singers, in whichever year is shown" {
  set_time_limit(10m)
  tab = open_paused()
  teach_at(tab, near_holly)
  expect diary_lines(tab) == ["{hollys_line} | Holly is still young."]
  run_into(tab, 113)
  tab.click("Hedge")
  tab.click(line)
  expect tool_in_hand(tab) == ["Listen"]

  var world = opening.world()
  choose_year(tab, 61)
  expect diary_lines(tab) == [hollys_line] and tab.count(css(".diary .later")) == 1
  expect lit_counts(tab, world) == (0, 0)
  _ = world.teach(holly.ring, :opening, syllables_spelled("tro-wa"))
  for (year, whole, in_part) in [(62, 1, 0), (69, 32, 0), (72, 40, 3), (112, 0, 44)] {
    choose_year(tab, year)
    run_to(edit world, year)
    expect diary_lines(tab) == ["{hollys_line} | {whole} whole, {in_part} in part"]
    expect lit_counts(tab, world) == (whole, in_part)
  }

  choose_year(tab, 61)
  drag_through(tab, [holly.place])
  expect tab.texts(css("h2")) == [holly.title] and lessons_shown(tab).is_empty()
}

test "a lesson stays chosen until Escape, a touch on the map or another tool" {
  set_time_limit(10m)
  tab = open_paused()
  teach_at(tab, near_holly)
  tab.click(line)
  expect is_chosen(tab) and tab.is_focused(line) and tab.count(css(".bird")) == 0

  // None of these is one of the three.
  run_into(tab, 63)
  tab.click(line)
  tab.press("l")
  drag_through(tab, [vec2(60, 60), vec2(80, 70)])
  tab.click(first_listed_phrase)
  tab.click("Close")
  choose_year(tab, 61)
  tab.press("h")
  tab.click("Faster")
  wait(500ms)
  expect timeline_stop(tab) == "Today"
  go_on_from(tab, 62)
  expect is_chosen(tab)

  for way in ["escape", "h", "land", "sea"] {
    tab.click(line)
    match way {
      "land" => drag_through(tab, [vec2(40, 95)])
      "sea" => drag_through(tab, [vec2(1, 1)])
      else => tab.press(way)
    }

    expect not is_chosen(tab)
  }
}

test "a lesson that's taken back is no longer chosen" {
  set_time_limit(10m)
  tab = open_paused()
  for is_new_flock in [false, true] {
    teach_at(tab, near_holly)
    tab.click(line)
    expect tab.has_text(css(".hint"), "Gold sings it whole")
    if is_new_flock { start_a_new_flock(tab) } else { go_on_from(tab, 61) }
    expect tab.has_text(css(".hint"), "Touch a bird")
  }
}

fn tab_to(tab: BrowserTab, target: Str, key: Str = "tab") {
  for _ in 0..60 {
    if not tab.is_focused(target) { tab.press(key) }
  }

  expect tab.is_focused(target)
}

// Runs at Faster, by keys or by finger, and pauses in that year.
fn hurry_into(tab: BrowserTab, year: Int, press: fn(Str)) {
  tab.set_frame_rate(4)
  press("Faster")
  expect test_tabs.becomes_true(20s, () => timeline_years(tab).1 == year)
  press("Pause")
}

fn press_by_keys(tab: BrowserTab, target: Str) {
  control = if target == line { line } else { role(:button, target) }
  tab_to(tab, control, key: if target == "Pause" { "shift+tab" } else { "tab" })
  tab.press("enter")
}

test "the keyboard alone can go on from year 65, and the lesson spreads as it did before" {
  set_time_limit(10m)
  tab = open_paused()
  teach_at(tab, near_holly)
  hurry_into(tab, 73, target => press_by_keys(tab, target))
  press_by_keys(tab, line)
  expect is_chosen(tab)
  tab_to(tab, slider, key: "shift+tab")
  for _ in 65..=73 { tab.press("left") }
  press_by_keys(tab, "Go on from here")
  press_by_keys(tab, "Go on")
  expect timeline_years(tab) == (1, 65) and timeline_stop(tab) == "Today"
  expect diary_lines(tab) == ["{hollys_line} | 10 whole, 0 in part"]

  hurry_into(tab, 72, target => press_by_keys(tab, target))
  tab_to(tab, slider, key: "shift+tab")
  tab.press("left")
  expect diary_lines(tab) == ["{hollys_line} | 40 whole, 3 in part"]
}

test "a finger can do the same on a phone, with the timeline and the map in view together" {
  set_time_limit(10m)
  tab = open_on_a_phone(390, 800)
  tab.tap("Show all")
  tab.tap("Teach")
  tap_by_finger(tab, near_holly)
  hurry_into(tab, 73, target => tab.tap(target))
  tab.tap(line)
  expect is_chosen(tab)

  track = tab.bounding_box(slider)
  tab.finger_down(slider, track.width - 8, track.height / 2)
  tab.finger_move(slider, track.width / 2, track.height / 2)
  tab.finger_move(slider, 8 + (track.width - 16) * 63 / 73, track.height / 2)
  tab.finger_up()
  tab.tap("A year later")
  expect timeline_stop(tab) == "Year 65"
  for target in [canvas, slider, "Go on from here", "Back to today", line] {
    expect is_inside(tab.bounding_box(target), window_of(390, 800))
  }

  tab.tap("Go on from here")
  tab.tap("Go on")
  expect diary_lines(tab) == ["{hollys_line} | 10 whole, 0 in part"]
  hurry_into(tab, 72, target => tab.tap(target))
  tab.tap("A year earlier")
  expect diary_lines(tab) == ["{hollys_line} | 40 whole, 3 in part"]
}
