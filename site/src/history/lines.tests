import shading { Vec2, vec2 }
import ../map/landscape { Landscape }
import ../map/opening { holly, larch }
import ../rules/ring { Ring }
import ../rules/songbook { syllables_spelled }
import ./diary { Groundwork }
import ./history { step_into }

fn opening_with_a_lesson(pupil: Ring) -> History {
  var history = opening.history()
  expect history.teach(pupil, :opening, syllables_spelled("tro-wa")) is not none
  history
}

fn standing_in(edit history: History, year: Int) -> List<Standing> {
  history.look_at(year)
  all(history).map(line => line.standing)
}

test "a lesson's line is about the day that's shown" {
  set_time_limit(2m)
  var history = opening_with_a_lesson(holly.ring)
  expect standing_in(edit history, 62) == [:pupil_is_young]
  step_into(edit history, 113)
  expect [60, 61, 62, 69, 72, 112].flat_map(year => standing_in(edit history, year))
    == [:later, :later, :sung(1, 0), :sung(32, 0), :sung(40, 3), :sung(0, 44)]
}

test "a lesson's last year is the last so far, and outlasts the timeline" {
  set_time_limit(2m)
  var history = opening_with_a_lesson(larch.ring)
  step_into(edit history, 270)
  expect standing_in(edit history, 71) == [:sung(28, 0)]
  expect standing_in(edit history, 88) is [:sung(_, _)]
  expect [89, 271].flat_map(year => standing_in(edit history, year)) == [:last_sung(88); 2]
  step_into(edit history, 300)
  expect [101, 301].flat_map(year => standing_in(edit history, year)) == [:last_sung(88); 2]
}

test "years that were taken back don't count toward a lesson's last year" {
  set_time_limit(2m)
  var history = opening_with_a_lesson(larch.ring)
  step_into(edit history, 100)
  history.look_at(70)
  history.go_on()
  expect history.today.diary.last_sung.values() == [70]
}

fn work(edit history: History, kind: Groundwork, change: fn(edit Landscape)) {
  var reshaped = history.today.landscape
  change(edit reshaped)
  history.reshape(kind, reshaped)
}

fn lay_road(edit history: History, from: Vec2, to: Vec2) {
  work(edit history, :roads, (edit it) => it.lay_road([from, to]))
}

fn entries(history: History) -> List<(Int, Groundwork)> {
  all(history).filter_map(line => {
    :land(kind) = line.entry.work else return none
    (line.entry.year, kind)
  })
}

test "a year's work of one kind shares a line, and the newest is first" {
  var history = History(1, Landscape())
  work(edit history, :hedges, (edit it) => it.plant_hedge(vec2(10, 90), vec2(50, 90)))
  work(edit history, :gaps, (edit it) => it.cut_gap(vec2(10, 90), vec2(30, 90)))
  expect entries(history) == [(1, :gaps), (1, :hedges)]

  for _ in 0..99 { history.step() }
  work(edit history, :hedges, (edit it) => it.plant_hedge(vec2(10, 110), vec2(50, 110)))
  history.step()
  work(edit history, :hedges, (edit it) => it.plant_hedge(vec2(10, 50), vec2(50, 50)))
  expect entries(history) == [(2, :hedges), (1, :hedges), (1, :gaps)]
  expect standing_in(edit history, 2) == [:later, :done, :done]

  history.go_on()
  expect entries(history) == [(1, :hedges), (1, :gaps)]
}

test "what changed nothing leaves no line" {
  var history = opening.history()
  work(edit history, :hedges, (edit it) => it.plant_hedge(vec2(66, 0), vec2(62, 30)))
  expect history.teach(
    history.today.world.flock.owners[0].ring,
    :opening,
    syllables_spelled("tro-wa"),
  ) is none

  // A road that's too short for any tarmac isn't laid, so there's nothing to dig up.
  lay_road(edit history, vec2(30, 30), vec2(31, 30))
  work(edit history, :gaps, (edit it) => it.cut_gap(vec2(30, 30), vec2(30, 30)))
  expect all(history).is_empty()

  lay_road(edit history, vec2(30, 30), vec2(33, 30))
  expect entries(history) == [(61, :roads)]
}

// The line would panic if its pupil had gone without any year's beginning with a singer.
test "a lesson has a line on every day of its life, whenever it was taught" (day: u8, pick: u8) {
  set_time_limit(5m)
  var history = History(pick, opening.landscape())
  for _ in 0..30 + Int(day) { history.step() }
  for bird in copy history.today.world.youngsters {
    _ = history.teach(bird.ring, :opening, syllables_spelled("troo-wo"))
  }

  for _ in 0..60 {
    for _ in 0..11 { history.step() }
    for line in all(history) {
      expect line.standing is not :later | :done | :sung(0, 0)
      if line.standing is :last_sung(year) { expect line.entry.year < year <= history.today.year() }
    }
  }
}
