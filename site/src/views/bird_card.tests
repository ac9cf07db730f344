import test_tabs { becomes_true, css, wait }
import ../draw/birds
import ../map/opening { opening_time }
import ../rules/phrase { spell }
import ../testing/acting { drag_through, teach_at }
import ../testing/page { open_paused }

with test_tabs

test "an adult's card has its song, what it practiced, and the story of the touched phrase" {
  set_time_limit(10m)
  (world, perches) = (opening.world(), opening.landscape().perches)
  adult = world.flock.owners.first_where(
    it => it.auditions.size > 2
      and not world.youngsters.any(bird => bird.place() == it.journey.last())
  ) else panic("no bird had a choice")
  tab = open_paused()
  drag_through(tab, [perches[adult.journey[adult.journey.size - 1]]])
  expect tab.texts(css("h2")) == ["{name_of(adult.ring)} ring {adult.ring}"]
  expect tab.texts(css(".spelling")) == [song.spell(adult.song.tune())]
  best = adult.auditions.map(it => it.score).max() else 0
  expect tab.count(css(".auditions li")) == adult.auditions.size
  expect tab.texts(css(".auditions .kept span")) == ["{best} in common, kept"]

  tab.click(css(".own-song .tile:last-child"))
  ending = adult.song.phrase(:ending)
  tutor = ending.model?.learning.ring else panic("it had no tutor")
  singers = world.flock.owners.count(it => it.song.phrase(:ending).syllables == ending.syllables)
  expect tab.attribute(css(".own-song [aria-pressed=true]"), "aria-label")
    == "Trace the ending {spell(ending.syllables)}"
  expect tab.texts(css(".story p")).last()
    == "{name_of(adult.ring)} learned it from {name_of(tutor)}."
  expect tab.texts(css(".reach")) == ["This ending is sung in {singers} territories."]

  tab.click("Close")
  expect tab.count(css(".bird")) == 0
}

test "a young bird's card lists its tutors, and follows it until it has settled and flown" {
  set_time_limit(10m)
  (world, perches) = (opening.world(), opening.landscape().perches)
  pupil =
    world.youngsters.first_where(it => it.stage == :practicing) else panic("none is practicing")
  tab = open_paused()
  drag_through(tab, [birds.youngster(pupil, perches, opening_time).at])
  expect tab.texts(css(".doing")) == ["A young bird, joining what it heard into songs."]
  expect tab.texts(css(".heard span")) == pupil.memory.heard.map(it => "from {name_of(it.tutor)}")
  expect tab.count(css(".practiced li")) == pupil.memory.practiced.size

  tab.set_frame_rate(5)
  tab.click("Fast")
  wait(2s)
  expect tab.texts(css(".doing")) == ["Has sung here since year 61."]

  // An old bird stays for as long as it takes a young one to come.
  expect becomes_true(60s, () => tab.is_visible("Has sung here since year 61, and is now old."))
  expect becomes_true(60s, () => tab.is_visible("Sang here from year 61, and has now flown."))
}

test "a lesson on the day of a bird's last visit marks just the viewer's phrase as traced" {
  set_time_limit(10m)
  (world, perches) = (opening.world(), opening.landscape().perches)
  pupil = world.youngsters.first_where(
    it => it.stage == :practicing and it.turn_began == world.today
  ) else panic("none has just finished listening")
  tab = open_paused()
  teach_at(tab, birds.youngster(pupil, perches, opening_time).at)
  expect tab.texts(css("h2 small")) == ["ring {pupil.ring}"]
  expect tab.count(css(".heard [aria-pressed=true]")) == 1
}

test "whichever phrase is touched, of all that a bird has heard or been taught, it alone is marked" {
  set_time_limit(10m)
  (world, perches) = (opening.world(), opening.landscape().perches)
  tab = open_paused()
  for pupil in world.youngsters
      .filter(it => it.stage == :practicing)
      .sorted_by(it => -it.turn_began)[..2] {
    for part in Part.all {
      tab.click("Teach")
      tab.click(part.name)
      drag_through(tab, [birds.youngster(pupil, perches, opening_time).at])
    }

    // Each lesson has a row to itself, and each tutor's song has three phrases.
    for row in 1..=3 + pupil.memory.heard.size {
      for column in 1..=if row <= 3 { 1 } else { 3 } {
        tile = css(".heard li:nth-child({row}) .tile:nth-child({column})")
        tab.click(tile)
        expect tab.attribute(tile, "aria-pressed") == "true"
        expect tab.count(css(".heard [aria-pressed=true]")) == 1
      }
    }
  }
}
