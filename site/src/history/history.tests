import ../map/opening
import ../rules/songbook { syllables_spelled }
import ../rules/world { World }

fn run_into(edit history: History, year: Int) {
  while history.today.year() < year { history.step() }
}

// A World's random numbers can't be compared, but the days that follow from them can.
fn is_same(one: Island, other: Island) -> Bool {
  var (first, second) = (one.world, other.world)
  first.run(20)
  second.run(20)
  one.landscape == other.landscape
    and first.today == second.today
    and first.flock == second.flock
    and first.youngsters == second.youngsters
}

fn years_of(history: History) -> List<Int> { history.first_days.map(day => day.world.census.year) }

test "the last 200 years are kept, counting this one" {
  set_time_limit(2m)
  var history = History(1, Landscape())
  expect years_of(history) == [1]
  run_into(edit history, 200)
  for _ in 0..99 { history.step() }
  expect years_of(history) == List.filled_by(200, k => k + 1)

  history.step()
  expect years_of(history) == List.filled_by(200, k => k + 2)
  expect [1, 2, 201, 202].map(year => history.first_day_of(year)?.world.today)
    == [none, 100, 20_000, none]
}

test "each year before the opening is kept as a world that simply ran would have it" {
  set_time_limit(2m)
  history = opening.history()
  var world = World(155, opening.landscape().land())
  for day in history.first_days {
    expect day.world.today == world.today and day.world.census == world.census
    expect day.world.youngsters.map(bird => bird.journey) == world.youngsters.map(it => it.journey)
    world.run(days_per_year)
  }

  expect history.first_days.size == 61
}

test "nothing can be done in the past, and today waits" {
  var history = History(1, opening.landscape())
  for _ in 0..250 { history.step() }
  left = copy history
  history.look_at(2)
  expect history.shown().world.today == 100

  history.step()
  history.reshape(Landscape())
  pupil = history.today.world.youngsters[0].ring
  expect history.teach(pupil, :opening, syllables_spelled("tro-wa")) is none
  history.look_at(4)
  expect is_same(history.shown(), left.today)
}
