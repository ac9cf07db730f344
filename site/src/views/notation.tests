import shading { vec2 }
import test_tabs { BrowserTab, css, open_tab }
import ../draw/birds
import ../map/opening { opening_time }
import ../rules/song { Song }
import ../rules/songbook { slips_in }
import ../testing/acting { drag_through, start_a_new_flock, teach_at }
import ../testing/page { first_listed_phrase, open_paused }

with test_tabs

// The selectors of the six syllables in a row of tiles.
fn figures(row: Str) -> List<Text> {
  List.filled_by(6, at => "{row} .tile:nth-child({at / 2 + 1}) g:nth-child({at % 2 + 1})")
}

fn rings_in(tab: BrowserTab, row: Str) -> List<Bool> {
  figures(row).map(figure => tab.count(css("{figure} .slip")) == 1)
}

fn underlines_in(tab: BrowserTab, row: Str) -> List<Bool> {
  figures(row).map(figure => tab.count(css("{figure} .made-up")) == 1)
}

fn expect_written(tab: BrowserTab, row: Str, sung: Song) {
  expect rings_in(tab, row) == slips_in(sung)
  expect not underlines_in(tab, row).has(true)
  for at, figure in figures(row) {
    sound = sung.tune()[at / 2][at % 2]
    (red, green, blue) = channels(pitch_color(sound.pitch))
    expect tab.attribute(css("{figure} path"), "fill") == "rgb({red} {green} {blue})"
    expect tab.attribute(css("{figure} path"), "d") == "{outline(sound.shape)}"
  }
}

test "the notebook has each syllable's shape and color, and rings just the slips" {
  set_time_limit(10m)
  (world, perches) = (opening.world(), opening.landscape().perches)
  pupil = world.youngsters.first_where(bird => {
    bird.stage == :practicing and bird.memory.heard.any(known => slips_in(known.song).has(true))
  }) else panic("no young bird has slipped")

  touch = birds.youngster(pupil, perches, opening_time).at

  tab = open_paused()
  teach_at(tab, touch)
  expect tab.texts(css("h2 small")) == ["ring {pupil.ring}"]

  // The viewer's phrase is listed first.
  expect tab.count(css(".heard li:first-child path")) == 2
  expect tab.count(css(".heard li:first-child :is(.slip, .made-up)")) == 0
  for at, known in pupil.memory.heard {
    expect_written(tab, ".heard li:nth-child({at + 2})", known.song)
  }

  // The first birds made up all that they sing.
  start_a_new_flock(tab)
  drag_through(tab, [vec2(90, 70)])
  expect underlines_in(tab, ".own-song") == [true, true, true, true, true, true]
  expect tab.count(css(".bird .slip")) == 0
}

test "the key explains both marks, with or without a bird's card above it" {
  set_time_limit(10m)
  tab = open_tab("/")
  if each(false, true) { tab.click(first_listed_phrase) }
  expect tab.texts(css(".key p:has(.slip)")) == ["A circled syllable is a copying slip."]
  expect tab.texts(css(".key p:has(.made-up)")) == ["The first birds' syllables are underlined."]
}
