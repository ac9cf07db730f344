import shading { vec2, white }
import test_tabs { BrowserTab, TestColor, css, wait }
import ../draw/badges
import ../draw/palette
import ../draw/threads
import ../history/island { Island }
import ../map/opening
import ../rules/phrase { spell }
import ../rules/territories
import ../rules/trail { Leg, Trail, legs_of }
import ../rules/world { World }
import ../testing/acting { choose_year, drag_through, point_at }
import ../testing/looking {
  color_at, develop, difference, is_in_the_open, is_painted, singers_bubble,
}
import ../testing/page { open_paused }

with test_tabs

test "touching a phrase in a bubble draws its path, and fades the places where it isn't sung" {
  set_time_limit(10m)
  (world, perches) = (opening.world(), opening.landscape().perches)
  (singer, owner) = (163, world.flock.owners[163])
  trail = Trail.of(owner.song.phrase(:ending), :ending, owner.journey, world.flock)
  bubble = Bubble.of(owner.song, perches[singer], 1.05, world.today)

  tab = open_paused()
  tab.set_frame_rate(10)
  point_at(tab, perches[singer])
  drag_through(tab, [bubble.center + vec2(5.5, 0)])
  point_at(tab, vec2(1, 1))
  wait(2s)
  tab.set_frame_rate(60)
  wait(100ms)
  develop(tab)

  // Birds and beads hide some of the thread.
  thread = threads.segments(trail, perches, 2)
    .filter(it => it.color.rgb() == palette.crimson and it.radius > 0.4)
  seen = thread[..18].map(it => color_at(tab, it.from))
  expect seen.count(color => difference(color, palette.crimson) < 25) >= 6

  branches = threads.segments(trail, perches, 2)
    .filter(it => it.color.rgb() == white and 0.2 < it.radius < 0.5)
    .filter(it => thread.all(piece => (piece.from - it.from).length() > 4))
  expect branches[..12].count(it => difference(color_at(tab, it.from), white) < 25) >= 4

  for badge in badges.along(trail, perches) {
    expect difference(color_at(tab, badge.glyph.center + vec2(-0.4, 0.4)), badge.glyph.color) < 30
  }

  for territory in 0..territories.count by 15 {
    if trail.singers.has(territory) { continue }
    expect difference(color_at(tab, atlas.home(territory) + vec2(0, -2.4)), palette.paper) < 40
  }

  // A touch on the sea puts the trace away.
  drag_through(tab, [vec2(1, 1)])
  develop(tab)
  expect is_painted(
    color_at(tab, atlas.home(39) + vec2(0, -2.4)),
    palette.wash(world.flock.owners[39].song.tune()),
  )
}

// An owner whose ending came up from the south, clear of its bubble, and whose two syllables began
// in different places.
fn well_traveled(world: World) -> (Territory, List<Leg>) {
  for singer in territories.all() {
    owner = world.flock.owners[singer]
    legs = legs_of(owner.song.phrase(:ending), owner.journey)
    [older, newer] = legs else continue
    is_southern = (older.way + newer.way).all(
      it => it == singer or it / territories.columns > singer / territories.columns
    )
    if singer > 32 and is_southern and older.way.size > 2 and newer.way.size > 3 {
      return (singer, legs)
    }
  }

  panic("no ending has come so far")
}

fn is_thread(seen: TestColor) -> Bool { difference(seen, palette.crimson) < 40 }

// This goes by the rules alone, and doesn't ask the drawing code where to look.
test "the thread crosses every border on a phrase's way, and a badge is where each syllable began" {
  set_time_limit(10m)
  (world, perches) = (opening.world(), opening.landscape().perches)
  (singer, legs) = well_traveled(world)

  tab = open_paused()
  tab.set_frame_rate(10)
  drag_through(tab, [perches[singer]])
  tab.click(css(".own-song .tile:last-child"))
  expect tab.texts(css("h2 small")) == ["ring {world.flock.owners[singer].ring}"]
  wait(2s)
  tab.set_frame_rate(60)
  wait(100ms)
  develop(tab)

  for leg in legs {
    for hop in 1..leg.way.size {
      (from, to) = (perches[leg.way[hop - 1]], perches[leg.way[hop]])

      // A bead or a young bird may be on the border itself.
      expect [0.5, 0.45, 0.55].any(along => is_thread(color_at(tab, from.mix(to, F32(along)))))
    }

    // A badge is just below the perch, on the left for a phrase's first syllable.
    beat = leg.beats[0]
    badge = perches[leg.way[0]] + vec2(if beat == 0 { -2.1 } else { 2.1 }, 2.4)
    pitch = world.flock.owners[singer].song.phrase(:ending).syllables[beat].pitch
    expect difference(color_at(tab, badge + vec2(-0.4, 0.4)), palette.pitch_color(pitch)) < 30
    expect difference(color_at(tab, badge + vec2(1.6, 0)), white) < 30
  }
}

// A mark is only a pixel wide, so this looks across it.
fn is_inked(tab: BrowserTab, center: Vec2, offset: Vec2) -> Bool {
  [0.92, 1.0, 1.08].any(share => {
    seen = color_at(tab, center + offset * F32(share))
    max(seen.r, max(seen.g, seen.b)) < 205 and (seen.r - seen.b).abs() < 40
  })
}

// Touches an owner in one of the opening years, and says which of the syllables in its bubble have
// ink above them, as only a ring does, and which have it below.
fn ink_over(tab: BrowserTab, island: Island, home: Territory) -> (List<Bool>, List<Bool>) {
  choose_year(tab, island.year())
  drag_through(tab, [island.landscape.perches[home]])
  develop(tab)
  bubble = singers_bubble(island.world, island.landscape.perches, home, :opening)
  centers = bubble.glyphs.map(glyph => bubble.center + glyph.center * 1.25)

  // The traced phrase's outline is just over a high note, so this looks up toward its middle. One
  // slanting look could pass between a ring's pixels.
  above = List.filled_by(6, at => [vec2(1.17, -1.17), vec2(1.05, -1.28)].any(offset => {
    is_inked(tab, centers[at], offset * vec2(if at % 2 == 0 { 1 } else { -1 }, 1))
  }))

  (above, centers.map(it => is_inked(tab, it, vec2(0, 1.65))))
}

test "a bubble has no marks for a faithful copy, rings for slips, and a first bird's six underlines" {
  set_time_limit(10m)
  years = opening.history().first_days
  (on_none, on_all) = (List.filled(6, false), List.filled(6, true))
  tab = open_paused()
  expect ink_over(tab, years[60].value, 85) == (on_none, on_none)
  expect ink_over(tab, years[0].value, 85) == (on_none, on_all)

  // Those who follow the first birds beside the road lose their low notes.
  choose_year(tab, 4)
  landscape = years[3].landscape
  slipped = landscape.land().noisy.keys().first_where(it => {
    tab.press("escape")
    drag_through(tab, [landscape.perches[it]])
    tab.count(css(".own-song .slip")) > 0
  }) else panic("no owner has slipped")

  tab.press("escape")
  expect ink_over(tab, years[3].value, slipped).0 == List.filled_by(6, at => {
    tab.count(css(".own-song .tile:nth-child({at / 2 + 1}) g:nth-child({at % 2 + 1}) .slip")) == 1
  })
}

test "of Tansy's opening, “wee” has the first birds' mark and “tree” has a slip's" {
  set_time_limit(10m)
  (world, perches) = (opening.world(), opening.landscape().perches)
  tansy = world.flock.owners.first_where(it => it.ring == 4627) else panic("there's no Tansy")
  trail = Trail.of(tansy.song.phrase(:opening), :opening, tansy.journey, world.flock)
  centers = badges.along(trail, perches).map(badge => badge.glyph.center)

  tab = open_paused()
  drag_through(tab, [vec2(38, 109)])
  develop(tab)
  expect tab.texts(css("h2")) == ["Tansy ring 4627"]
  expect tab.texts(css(".story p:has(.made-up)")) == ["Sloe had no tutor, and made up “wee”."]
  expect tab.texts(css(".story p:has(.slip)")) == ["Moss slipped, and copied “zee” as “tree”."]
  expect centers.map(it => is_inked(tab, it, vec2(0, 1.45))) == [true, false]
  expect centers.map(it => is_inked(tab, it, vec2(1.47, -1.47))) == [false, true]
}

test "Moss's bubble leaves its ending's badges and thread in view, and can still be touched" {
  set_time_limit(10m)
  (world, perches) = (opening.world(), opening.landscape().perches)
  moss = world.flock.owners.first_where(it => it.ring == 4329) else panic("there's no Moss")
  trail = Trail.of(moss.song.phrase(:ending), :ending, moss.journey, world.flock)

  tab = open_paused()
  tab.set_frame_rate(10)
  drag_through(tab, [vec2(71.2, 28.9)])
  tab.click(css(".own-song .tile:last-child"))
  wait(2s)
  tab.set_frame_rate(60)
  wait(100ms)
  develop(tab)

  shown = badges.along(trail, perches).map(badge => badge.glyph)
  expect shown.size == 2
  for glyph in shown {
    expect difference(color_at(tab, glyph.center + vec2(-0.4, 0.4)), glyph.color) < 30
    for corner in [vec2(-1, -1), vec2(1, -1), vec2(-1, 1), vec2(1, 1)] {
      expect difference(color_at(tab, glyph.center + corner * 1.65), white) < 30
    }
  }

  // It's a single hop, part of which is under a badge or a bead.
  [from, to] = trail.legs[0].way.map(it => perches[it]) else panic("it came by a longer way")
  expect [0.6, 0.65, 0.7, 0.75].count(along => is_thread(color_at(tab, from.mix(to, F32(along)))))
    >= 2

  // On its way there, the mouse opens a neighbor's bubble over the middle of Moss's.
  middle = singers_bubble(world, perches, trail.legs[0].way[1], :ending).center + vec2(0, 2.5)
  neighbor =
    perches.first_where(it => Bubble.of(moss.song, it, 1.05, 0).part_at(middle) is not none)
  point_at(tab, neighbor else panic("no other bubble opens there"))
  drag_through(tab, [middle])
  expect tab.texts(css("h2")) == ["Moss ring 4329"]
  expect tab.name_of(css(".own-song [aria-pressed=true]")) == "Trace the middle si-tre"
}

test "each phrase in a bubble can be touched, and the notebook then tells of that one" {
  set_time_limit(10m)
  (world, perches) = (opening.world(), opening.landscape().perches)
  owner = world.flock.owners[85]
  bubble = singers_bubble(world, perches, 85, :opening)
  tab = open_paused()
  drag_through(tab, [perches[85]])
  for part in [Part.ending, :opening, :middle] {
    drag_through(tab, [bubble.center + bubble.glyphs[Int(part) * 2].center * 1.25])
    expect tab.texts(css("h2 small")) == ["ring {owner.ring}"]
    expect tab.attribute(css(".own-song [aria-pressed=true]"), "aria-label")
      == "Trace the {part.name} {spell(owner.song.phrase(part).syllables)}"
  }
}

test "a touch just inside a hedge is about the bird on that side of it" {
  set_time_limit(10m)
  (world, landscape) = (opening.world(), opening.landscape())

  // The home across the hedge is nearer to this place than the territory's own.
  (territory, place) = landscape.hedges.keys()
      .filter_map(hedge => {
        (start, end) = atlas.ends_of(hedge)
        (own, other) = (atlas.home(hedge.first), atlas.home(hedge.second))
        inside = start.mix(end, 0.3).mix(own, 0.1)
        is_telling = (other - inside).length() < (own - inside).length()
        if is_telling and is_in_the_open(inside, world) { (hedge.first, inside) } else { none }
      })
      .first()
    else panic("every hedge is midway between its homes")

  tab = open_paused()
  drag_through(tab, [place])
  expect tab.texts(css("h2 small")) == ["ring {world.flock.owners[territory].ring}"]
}

// Places just inside the corners of the territories, where their outlines matter most.
fn far_corners(world: World) -> List<(Territory, Vec2)> {
  territories.all()
    .map(it => (it, atlas.outline(it)[it % 6].mix(atlas.home(it), 0.05)))
    .filter(((territory, place)) => territory % 5 == 0 and is_in_the_open(place, world))
}

test "anywhere in a territory, a touch follows its owner, and the mouse opens its song" {
  set_time_limit(40m)
  (world, perches) = (opening.world(), opening.landscape().perches)
  places = far_corners(world)
  expect places.size > 20

  tab = open_paused()
  for (territory, place) in places {
    owner = world.flock.owners[territory]
    bubble = Bubble.of(owner.song, perches[territory], 1.05, world.today)

    // The bubble is over a neighbor's land, so a touch there only finds this owner if it's open.
    for touch in [place, bubble.center] {
      point_at(tab, vec2(1, 1))
      point_at(tab, place)
      drag_through(tab, [touch])
      expect tab.texts(css("h2 small")) == ["ring {owner.ring}"]
      tab.press("escape")
    }
  }
}
