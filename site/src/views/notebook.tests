import shading { vec2 }
import test_tabs { css, open_tab, wait }
import ../draw/palette
import ../map/opening
import ../rules/phrase { spell }
import ../rules/song
import ../testing/acting { drag_through, go_on_from, start_a_new_flock }
import ../testing/page { first_listed_phrase, open_paused }
import ../testing/reading { tool_in_hand }

with test_tabs

test "the commonest songs are listed with their singers, and a touch traces one" {
  set_time_limit(10m)
  owners = opening.world().flock.owners
  tunes = Set.of(owners.map(owner => owner.song.tune())).keys()
  counted = tunes.map(tune => (owners.count(owner => owner.song.tune() == tune), tune))
  commonest = counted.sorted_by(((singers, _)) => -singers)[..6]

  tab = open_tab("/")
  expect tab.texts(css(".dialects h3")) == ["Commonest of {tunes.size} songs in year 61"]
  expect tab.texts(css(".dialects .count")) == commonest.map(((singers, _)) => "{singers} birds")

  tab.click(css(".dialects li:nth-child(2) .tile:nth-child(2)"))
  expect tab.texts(css(".spelling")) == [song.spell(commonest[1].1)]
  expect tab.attribute(css(".own-song [aria-pressed=true]"), "aria-label")
    == "Trace the middle {spell(commonest[1].1[1])}"
}

test "the ribbon ends at today's share of each color, and a new flock has none yet" {
  set_time_limit(10m)
  cool = opening.world().flock.owners.count(owner => palette.nearest_hue(owner.song.tune()) <= 3)
  tab = open_tab("/")
  expect tab.texts(css(".chronicle span")) == ["Year 1", "Year 61"]
  expect tab.attribute(css("polygon:nth-last-child(4)"), "points")?.ends_with(" 60,{cool} 60,0")
    == true

  start_a_new_flock(tab)
  expect tab.count(css(".chronicle")) == 0
  expect tab.texts(css(".dialects h3")) == ["Commonest of 224 songs in year 1"]
}

test "sound is off until it's asked for, and a touched phrase then plays without a fault" {
  set_time_limit(10m)
  tab = open_tab("/")
  expect tab.attribute("Sound", "aria-pressed") == "false"
  tab.click("Sound")
  expect tab.attribute("Sound", "aria-pressed") == "true"
  tab.click(first_listed_phrase)
  expect tab.is_visible("How its opening arrived")
}

test "a touch on the sea puts away a trace that was begun with the Hedge tool in hand" {
  set_time_limit(10m)
  tab = open_paused()
  tab.click("Hedge")
  tab.click(first_listed_phrase)
  expect tab.count(css(".story")) == 1 and tab.has_text(css(".hint"), "Touch the sea")
  drag_through(tab, [vec2(1, 1)])
  expect tab.count(css(".story")) == 0
}

test "a listed song whose last singer has flown says so, and leaves the tool in hand" {
  set_time_limit(10m)
  tab = open_paused()
  go_on_from(tab, 1)
  tab.set_frame_rate(4)
  wait(500ms)
  tab.click("Play")
  wait(7750ms)
  tab.click("Pause")
  tab.click("Hedge")
  tab.click(css(".dialects li:nth-child(3) .tile:first-child"))
  expect tab.is_visible("Its last singer has just flown.")
  expect tab.count(css(".bird")) == 0 and tool_in_hand(tab) == ["Hedge"]
}

test "the key explains the hatching, and the yellow and the gray birds" {
  set_time_limit(10m)
  tab = open_tab("/")
  expect tab.texts(css(".key p:has(.hatching, .sparrow)")) == [
    "Hatching is road noise, masking low notes.",
    "A yellow bird is young, and still learning.",
    "A gray bird is old, and can be replaced.",
  ]
}
