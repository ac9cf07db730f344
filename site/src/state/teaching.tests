import shading { vec2 }
import test_tabs { BrowserTab, becomes_true, css, wait }
import extra/gestures { Motion }
import ../draw/birds
import ../draw/guides
import ../draw/palette
import ../map/atlas
import ../map/lens { Lens }
import ../map/opening { burdocks_ring, holly, near_holly, opening_time }
import ../rules/youngster { Youngster }
import ../testing/acting {
  clear_the_land, click_in_place, drag_through, point_at, start_a_new_flock, teach_at,
}
import ../testing/boxes { is_inside }
import ../testing/looking { color_at, develop, difference }
import ../testing/page { canvas, open_paused }
import ../testing/reading { diary_lines, lessons_shown, tool_in_hand }

with test_tabs

test "a composed phrase is taught to a young bird, who settles with it and passes it on" {
  set_time_limit(10m)
  tab = open_paused()
  tab.click("Teach")
  for choice in [
    "First shape: buzz",
    "First pitch: pink",
    "Second shape: slur",
    "Second pitch: violet",
    "ending",
  ] {
    tab.click(choice)
  }

  expect tab.texts(css(".spelling")) == ["zee-soo"]
  drag_through(tab, [vec2(40, 95)])
  name = tab.texts(css("h2"))[0].cut(' ').0
  expect tab.texts(css(".story p")) == ["You taught “zee-soo” to {name}."]
  expect tab.texts(css(".reach")) == ["No adult sings this ending just now."]

  tab.set_frame_rate(5)
  tab.click("Faster")
  wait(5s)
  expect tab.texts(css(".spelling"))[0].ends_with(" zee-soo")
  expect tab.texts(css(".reach"))[0].words().list()[5].to_int() is some(singers) and singers > 10
}

// A place that's just over a bird's eastern border, and the middle of that border.
fn east_of(bird: Youngster) -> (Vec2, Vec2) {
  corners = atlas.outline(bird.place())
  border = corners[0].mix(corners[1], 0.5)
  (border + vec2(1, 0), border)
}

test "a young bird that's just across a hedge isn't taught, until a gap is cut" {
  set_time_limit(10m)
  chicks = opening.world().youngsters
  pupil = chicks.first_where(bird => {
    (touch, _) = east_of(bird)
    bird.stage == :practicing
      and 40 < touch.x < 140
      and chicks.count(other => (atlas.home(other.place()) - touch).length() < 12) == 1
  }) else panic("no young bird is by itself")

  (touch, border) = east_of(pupil)

  tab = open_paused()
  clear_the_land(tab)
  tab.click("Hedge")
  drag_through(tab, [vec2(border.x, 1), vec2(border.x, 137)])
  teach_at(tab, touch)
  heading = tab.texts(css("h2 small"))
  taught =
    chicks.first_where(bird => heading == ["ring {bird.ring}"]) else panic("nobody was taught")
  expect atlas.home(taught.place()).x > border.x

  tab.click("Gap")
  drag_through(tab, [border])
  teach_at(tab, touch)
  expect tab.texts(css("h2 small")) == ["ring {pupil.ring}"]
}

test "a touch with no young bird in earshot teaches nobody, and says why" {
  set_time_limit(10m)
  tab = open_paused()
  start_a_new_flock(tab)
  teach_at(tab, vec2(40, 95))
  expect tab.is_visible("Only a young bird can learn, and there's none in earshot just now.")
  expect tab.is_visible("Compose a phrase")
}

// Teaches Holly the opening "tro-wa", and then composes "zo-wa".
fn open_with_holly_taught() -> BrowserTab {
  tab = open_paused()
  teach_at(tab, near_holly)
  expect tab.texts(css("h2")) == [holly.title]
  tab.click("Teach")
  tab.click("First shape: buzz")
  tab
}

test "a second opening goes to the next bird, and each pupil settles with its own" {
  set_time_limit(10m)
  (ring, sung) = each((holly.ring, "tro-wa"), (burdocks_ring, "zo-wa"))
  tab = open_with_holly_taught()
  drag_through(tab, [near_holly])
  expect tab.texts(css("h2")) == ["Burdock ring 4721"]
  if ring == holly.ring {
    tab.press("escape")
    drag_through(tab, [holly.place])
  }

  expect tab.texts(css("h2 small")) == ["ring {ring}"]
  expect lessons_shown(tab) == ["Trace the opening {sung}"]
  tab.set_frame_rate(5)
  tab.click("Fast")
  expect becomes_true(20s, () => tab.count(css(".own-song")) == 1)
  expect tab.texts(css(".spelling"))[0].starts_with("{sung} ")
}

test "a touch on a bird that has an opening is refused, and it can still take a middle" {
  set_time_limit(10m)
  tab = open_with_holly_taught()
  drag_through(tab, [holly.place])
  expect tab.is_visible(
    "Holly, ring {holly.ring}, already has your opening “tro-wa”, and keeps it."
  )
  expect tool_in_hand(tab) == ["Teach"]
  expect tab.texts(css(".spelling")) == ["zo-wa"]

  tab.click("middle")
  drag_through(tab, [holly.place])
  expect tab.texts(css("h2")) == [holly.title]
  expect lessons_shown(tab) == ["Trace the opening tro-wa", "Trace the middle zo-wa"]
}

test "eleven openings in one place go to eleven birds, and the twelfth is refused" {
  set_time_limit(10m)
  tab = open_paused()
  var taught = Set<Text>()
  for _ in 0..11 {
    teach_at(tab, near_holly)
    taught.add(tab.texts(css("h2 small"))[0])
  }

  expect taught.size == 11
  tab.click("Teach")
  tab.click("First shape: buzz")
  drag_through(tab, [near_holly])
  expect tab.is_visible("Every young bird in earshot already has one of your openings.")
  expect tool_in_hand(tab) == ["Teach"]
  expect tab.texts(css(".spelling")) == ["zo-wa"]

  tab.click("Listen")
  drag_through(tab, [holly.place])
  expect lessons_shown(tab) == ["Trace the opening tro-wa"]
}

test "a touch on Tansy's tail is about Tansy, though Sorrel's middle is nearer" {
  set_time_limit(10m)
  tail = vec2(150.1, 23.05)
  tab = open_paused()
  drag_through(tab, [tail])
  expect tab.texts(css("h2")) == ["Tansy ring 4709"]
  for (place, pupil) in [(tail, "Tansy ring 4709"), (near_holly, holly.title)] {
    teach_at(tab, place)
    expect tab.texts(css("h2")) == [pupil] and lessons_shown(tab) == ["Trace the opening tro-wa"]
  }
}

test "Listen allows a wider miss of a young bird than Teach does" {
  set_time_limit(10m)
  (near_miss, wide_miss) = (vec2(138.4, 34.7), vec2(138.4, 35.3))
  tab = open_paused()
  for (place, title) in [(near_miss, holly.title), (wide_miss, "Alder ring 4592")] {
    drag_through(tab, [place])
    expect tab.texts(css("h2")) == [title]
    tab.press("escape")
    point_at(tab, vec2(1, 1))
  }

  teach_at(tab, near_holly)
  teach_at(tab, holly.place)
  expect tab.has_text(css(".toast"), "already has your opening") and diary_lines(tab).size == 1
  drag_through(tab, [near_miss])
  expect tab.texts(css("h2")) == ["Teasel ring 4710"]
  expect lessons_shown(tab) == ["Trace the opening tro-wa"]
}

test "a touch on a bird that has given up is refused, and Listen there opens its card" {
  set_time_limit(10m)
  leaver = vec2(114.45, 117.4)
  tab = open_paused()
  tab.click("Play")
  wait(420ms)
  tab.click("Pause")
  teach_at(tab, leaver)
  expect diary_lines(tab).is_empty() and tool_in_hand(tab) == ["Teach"]
  expect tab.is_visible("Larch, ring 4654, has given up on finding a territory, and won't learn.")

  tab.click("Listen")
  drag_through(tab, [leaver])
  expect tab.texts(css("h2")) == ["Larch ring 4654"]
}

// Whether the line from the pointer leads toward a bird.
fn leads_to(tab: BrowserTab, from: Vec2, bird: Vec2) -> Bool {
  [1.0, 1.5, 2.0].any(far => {
    seen = color_at(tab, from + (bird - from).normalize_or_zero() * F32(far))
    difference(seen, palette.crimson) < 40
  })
}

test "the line from the pointer leads to the bird that would be taught the chosen part" {
  set_time_limit(10m)
  (world, perches) = (opening.world(), opening.landscape().perches)
  bird =
    world.youngsters.first_where(it => it.ring == burdocks_ring) else panic("there's no Burdock")
  burdock = birds.youngster(bird, perches, opening_time).body_center()
  tab = open_with_holly_taught()
  for (part, expected) in [("opening", [false, true]), ("middle", [true, false])] {
    tab.click(part)
    point_at(tab, near_holly)
    develop(tab)
    expect [holly.place, burdock].map(it => leads_to(tab, near_holly, it)) == expected
  }
}

test "after a zoom, the line leads to the bird that a click then teaches" {
  set_time_limit(10m)
  (world, perches) = (opening.world(), opening.landscape().perches)
  bramble = world.youngsters.first_where(it => it.ring == 4678) else panic("there's no Bramble")
  tab = open_paused()
  tab.click("Teach")
  tab.focus(canvas)
  point_at(tab, near_holly)
  tab.press("+")
  develop(tab)

  box = tab.bounding_box(canvas)
  var lens = Lens { width: box.width, height: box.height }
  lens.follow(Motion { x: box.width / 2, y: box.height / 2, scale: 2 })

  // The mouse is now inside the ring at the line's end, so that's all there is to see.
  center = birds.youngster(bramble, perches, opening_time).body_center()
  for dash in guides.dashed_ring(center, 2.6, palette.crimson)[..3] {
    (x, y) = lens.to_screen(dash.from.mix(dash.to, 0.5))
    expect difference(tab.color_at(canvas, x, y), palette.crimson) < 40
  }

  click_in_place(tab)
  expect tab.texts(css("h2")) == ["Bramble ring 4678"]
}

test "messages are over the map, and clear of the zoom buttons" {
  set_time_limit(10m)
  tab = open_paused()
  start_a_new_flock(tab)
  tab.click("Teach")
  for _ in 0..3 { drag_through(tab, [vec2(120, 95)]) }
  for (width, height) in [(1200, 720), (800, 600), (390, 800), (360, 740)] {
    tab.resize(width, height)
    (map, messages) = (tab.bounding_box(canvas), tab.bounding_boxes(css(".toast")))
    expect messages.size == 1
    for box in messages {
      expect is_inside(box, map)
      expect ["Zoom in", "Zoom out", "Show all"].all(it => not box.overlaps(tab.bounding_box(it)))
    }
  }
}

test "only the newest message shows, for its full time, and no older one is waiting behind it" {
  set_time_limit(10m)
  (message, sea) = (css(".toast"), vec2(178, 2))
  tab = open_with_holly_taught()
  tab.set_frame_rate(4)
  for _ in 0..3 { drag_through(tab, [sea]) }
  expect tab.count(message) == 1 and tab.has_text(message, "there's none in earshot")
  expect not tab.is_visible(css(".toast button:empty"))

  wait(3s)
  drag_through(tab, [holly.place])
  wait(4s)
  expect tab.count(message) == 1 and tab.has_text(message, "already has your opening")
  wait(2s)
  expect tab.count(message) == 0

  for place in [holly.place, sea] { drag_through(tab, [place]) }
  tab.click("Dismiss")
  expect tab.count(message) == 0
}
