import shading { Vec2, srgb, vec2 }
import test_tabs { BoundingBox, BrowserTab, css, open_blank_tab, open_tab, wait }
import ./draw/birds
import ./draw/chorus
import ./draw/hedges
import ./draw/notes
import ./draw/palette
import ./draw/traffic
import ./map/atlas
import ./map/opening { holly, near_holly, opening_time }
import ./rules/territories { Border }
import ./state/tools { Tool }
import ./testing/acting { choose_year, go_on_from, run_into, start_a_new_flock, teach_at }
import ./testing/boxes { fits_across, is_inside, window_of }
import ./testing/looking {
  color_at, develop, difference, is_in_the_open, is_leafy, is_painted, is_yellow,
}
import ./testing/page { canvas, first_listed_phrase, open_on_a_phone, open_paused }
import ./testing/reading { diary_lines, hollys_line }

with test_tabs

test "each territory is painted in the color of its owner's song" {
  set_time_limit(10m)
  tab = open_paused()
  develop(tab)
  world = opening.world()

  // A territory that has just changed hands is still being repainted, and a noisy one is hatched.
  plain = territories.all().filter(it => {
    not world.land.noisy.has(it) and not world.farewells.any(farewell => farewell.territory == it)
  })

  samples = plain
    .map(it => (it, atlas.home(it) + vec2(0, -2.4)))
    .filter(((territory, place)) => territory % 7 == 3 and is_in_the_open(place, world))
  expect samples.size > 12
  for (territory, place) in samples {
    expect is_painted(color_at(tab, place), palette.wash(world.flock.owners[territory].song.tune()))
  }

  expect difference(color_at(tab, vec2(1, 1)), palette.paper) < 3
  expect is_painted(color_at(tab, atlas.home(96) - vec2(8.4, 0)), srgb(0xbfdcd8))
}

// Whether any pixel across a border is as pale as the paper. The strip is under two pixels wide, so
// a single crossing may only meet blended ones.
fn shows_paper(tab: BrowserTab, border: Border) -> Bool {
  (start, end) = atlas.ends_of(border)
  across = (end - start).normalize_or_zero().perpendicular()
  List
    .filled_by(21, k => start.mix(end, 0.4 + F32(k / 7) * 0.1) + across * F32(k % 7 - 3) * 0.2)
    .any(place => difference(color_at(tab, place), palette.paper) < 15)
}

test "the paper shows between two dialects, and not within one" {
  set_time_limit(10m)
  tab = open_paused()
  develop(tab)
  world = opening.world()
  owners = world.flock.owners
  in_view = territories.all_borders().filter(border => {
    (start, end) = atlas.ends_of(border)
    is_by_a_road = world.land.noisy.has(border.first) or world.land.noisy.has(border.second)
    not (world.land.hedges.has(border) or is_by_a_road)
      and is_in_the_open(start.mix(end, 0.5), world)
  })

  between = in_view.filter(it => owners[it.first].song.likeness(owners[it.second].song, false) <= 2)
  within = in_view.filter(it => owners[it.first].song.tune() == owners[it.second].song.tune())
  for border in between[..5] { expect shows_paper(tab, border) }
  for border in within[within.size - 5..] { expect not shows_paper(tab, border) }
}

test "hedges, the road and its cars are drawn where they lie" {
  set_time_limit(10m)
  tab = open_paused()
  develop(tab)
  (world, landscape) = (opening.world(), opening.landscape())
  bushes = hedges.bushes(landscape.hedges)
    .filter(bush => bush.vigor < 0.1 and is_in_the_open(bush.center, world))
  expect bushes.size > 10 and bushes.all(bush => is_leafy(color_at(tab, bush.center)))

  points = landscape.roads[0].points
  lanes = points[10..20].map(point => color_at(tab, point + vec2(0.5, 0.5)))
  expect lanes.count(seen => difference(seen, traffic.tarmac) < 5) >= 6

  // A car is three segments, and its roof is the last of them.
  roofs = traffic.cars(points, 0).chunks(3).map(parts => parts[2])
  expect roofs.size >= 3
  expect roofs.all(
    roof => difference(color_at(tab, roof.from.mix(roof.to, 0.5)), roof.color.rgb()) < 60
  )
}

test "an owner is brown, or gray once it's old, and a young bird is yellow" {
  set_time_limit(10m)
  tab = open_paused()
  develop(tab)
  (world, perches) = (opening.world(), opening.landscape().perches)
  var ages = Set<Bool>()
  for territory in 0..perches.size by 17 {
    owner = world.flock.owners[territory]
    is_alone = not world.youngsters.any(bird => bird.journey.has(territory))
    if not is_alone or owner.settled_on + 30 > world.today { continue }
    seen = color_at(tab, perches[territory])
    is_old = owner.old_from <= world.today
    expect seen.r < 170 and (seen.r - seen.b < 35) == is_old
    ages.add(is_old)
  }

  expect ages.size == 2
  practicing = world.youngsters.filter(bird => bird.stage == :practicing)
  chicks = practicing.map(bird => birds.youngster(bird, perches, opening_time))
  expect chicks.size > 3 and chicks[..3].all(chick => is_yellow(color_at(tab, chick.at)))
}

test "a bubble shows its singer's syllables, each in the color of its pitch" {
  set_time_limit(10m)
  tab = open_paused()
  develop(tab)
  (world, perches) = (opening.world(), opening.landscape().perches)
  finished = chorus.solos(world, perches, opening_time)
    .filter(solo => solo.bubble.scale == 1 and solo.bubble.glyphs[5].radius > 0.9)
  expect finished.size >= 3
  for solo in finished[..3] {
    sounds = world.flock.owners[solo.territory].song.tune().flat_map(syllables => syllables)
    for at, glyph in solo.bubble.glyphs {
      // A crescent is hollow in the middle.
      seen = color_at(tab, solo.bubble.center + glyph.center + vec2(-0.3, 0.3))
      expect difference(seen, palette.pitch_color(sounds[at].pitch)) < 30
    }
  }
}

test "syllables fly to young birds, and a new owner's color spreads from its perch" {
  set_time_limit(10m)
  tab = open_paused()
  develop(tab)
  (world, perches) = (opening.world(), opening.landscape().perches)
  solos = chorus.solos(world, perches, opening_time)
  flying = notes.in_the_air(world, perches, opening_time)
    .filter(note => note.radius > 0.55 and note.shape == :buzz)
    .filter(note => solos.all(solo => (solo.bubble.center - note.center).length() > 10))
  expect not flying.is_empty()
  expect flying.all(note => difference(color_at(tab, note.center), note.color) < 10)

  // The southernmost of these has only just begun to change.
  change = world.farewells
      .filter(it => it.adult.song.tune() != world.flock.owners[it.territory].song.tune())
      .max_by(it => it.territory)
    else panic("no territory is changing color")
  outskirts = atlas.home(change.territory) + vec2(-3, -2.5)
  expect is_painted(color_at(tab, outskirts), palette.wash(change.adult.song.tune()))

  tab.click("Play")
  wait(1500ms)
  develop(tab)
  new_owner = world.flock.owners[change.territory]
  expect is_painted(color_at(tab, outskirts), palette.wash(new_owner.song.tune()))
}

test "README.md's example runs as shown" {
  set_time_limit(10m)
  tab = open_paused()
  tab.set_frame_rate(4)
  tab.click("Play")
  wait(9s)
  expect tab.texts(css(".year")) == ["Year 62"]
  go_on_from(tab, 61)
  teach_at(tab, near_holly)
  expect tab.texts(css("h2")) == [holly.title]
  run_into(tab, 73)
  for (year, counts) in [(69, "32 whole, 0 in part"), (72, "40 whole, 3 in part")] {
    choose_year(tab, year)
    expect diary_lines(tab) == ["{hollys_line} | {counts}"]
  }
}

test "a browser with no GPU is told so" {
  set_time_limit(10m)
  tab = open_tab("/")
  wait(100ms)
  expect tab.is_visible("This map needs a browser that has WebGPU.")
}

test "the world outlasts the loss of the GPU" {
  set_time_limit(10m)
  tab = open_paused()
  start_a_new_flock(tab)
  tab.lose_gpu(missing_for: 1s)
  wait(3s)
  develop(tab)
  expect tab.texts(css(".year")) == ["Year 1"]
  bushes = hedges.bushes(opening.landscape().hedges).filter(bush => bush.vigor < 0.1)
  expect bushes.any(bush => is_leafy(color_at(tab, bush.center)))
}

test "the page fits a window that's as narrow as a phone" {
  set_time_limit(10m)
  tab = open_paused(width: 360, height: 740)
  for target in ["Teach", "Undo", "Faster", "Year shown", "Back to today", "New flock"] {
    expect fits_across(tab.bounding_box(target), window_of(360, 740))
  }

  expect tab.bounding_box(canvas).height > 350
}

test "a small phone has 200 pixels of map with any tool, and a larger one still has 370" {
  set_time_limit(10m)
  tab = open_on_a_phone(320, 568)
  for (width, height, least) in [
    (320, 568, 200), (320, 640, 200), (375, 553, 200), (390, 800, 370),
  ] {
    tab.resize(width, height)
    for tool in Tool.all {
      tab.tap(tool.label)
      expect tab.bounding_box(canvas).height >= F64(least)
    }
  }
}

// The map has its 200 pixels, and all that's under it is whole, with nothing on top of anything
// else.
fn fits_a_phone(tab: BrowserTab) -> Bool {
  (window, notebook) = (tab.bounding_box(css("main")), tab.bounding_box(css(".notebook")))
  controls = css(".toolbar button, .timeline button, .timeline input, .hint, .year")
  boxes = tab.bounding_boxes(controls) + [tab.bounding_box(canvas), notebook]
  tab.bounding_box(canvas).height >= 200
    and notebook.height >= 100
    and tab.bounding_box(css(".hint")).height < 60
    and boxes.all(box => is_inside(box, window, slack: 0.5))
    and boxes.all(box => boxes.count(other => box.overlaps(other)) == 1)
    and not tab.overflows_horizontally(controls)
    and not tab.overflows_horizontally(css(".notebook"))
}

test "on any upright phone, with any hint, the map has room and no control is cut off" {
  set_time_limit(20m)
  tab = open_on_a_phone(320, 553)
  for (width, height) in [
    (320, 553), (320, 568), (320, 640), (344, 553), (360, 600), (375, 553), (389, 553), (390, 553),
    (430, 553),
  ] {
    tab.resize(width, height)
    for tool in Tool.all {
      tab.tap(tool.label)
      expect (width, height, tool, fits_a_phone(tab)) == (width, height, tool, true)
    }

    // The notebook scrolls to the end of the composer, and on to the diary.
    for target in ["ending", "New flock"] {
      tab.focus(target)
      expect is_inside(tab.bounding_box(target), tab.bounding_box(css(".notebook")), slack: 0.5)
    }

    tab.tap("Listen")
    tab.tap("A year earlier")
    tab.press_in(first_listed_phrase, "enter")
    expect tab.has_text(css(".hint"), "The red thread") and fits_a_phone(tab)
    tab.press("escape")
    tab.tap("Back to today")
  }
}

test "no run of clicks and keys breaks the page" {
  set_time_limit(10m)
  open_tab("/").run_random_steps(40)
}
