import shading { vec2 }
import ../map/opening
import ../rules/calendar { days_per_year }
import ../rules/songbook { syllables_spelled }
import ../rules/world { World }

pub fn run_into(edit history: History, year: Int) {
  while history.today.year() < year { history.step() }
}

// A World's random numbers can't be compared, but the days that follow from them can.
fn is_same(one: World, other: World) -> Bool {
  var (first, second) = (one, other)
  first.run(20)
  second.run(20)
  first.today == second.today
    and first.flock == second.flock
    and first.youngsters == second.youngsters
}

fn years_of(history: History) -> List<Int> { history.first_days.map(day => day.world.census.year) }

test "the last 200 years are kept, counting this one" {
  set_time_limit(2m)
  var history = History(1, Landscape())
  expect years_of(history) == [1]
  run_into(edit history, 200)
  for _ in 0..99 { history.step() }
  expect years_of(history) == List.filled_by(200, k => k + 1)

  history.step()
  expect years_of(history) == List.filled_by(200, k => k + 2)
  expect [1, 2, 201, 202].map(year => history.first_day_of(year)?.world.today)
    == [none, 100, 20_000, none]

  // A year that has left doesn't come back.
  history.look_at(5)
  history.go_on()
  expect years_of(history) == [2, 3, 4, 5] and history.today.world.today == 400
}

test "each year before the opening is kept as a world that simply ran would have it" {
  set_time_limit(2m)
  history = opening.history()
  var world = World(155, opening.landscape().land())
  for day in history.first_days {
    expect day.world.today == world.today and day.world.census == world.census
    expect day.world.youngsters.map(bird => bird.journey) == world.youngsters.map(it => it.journey)
    world.run(days_per_year)
  }

  expect history.first_days.size == 61
}

test "nothing can be done in the past, and today waits" {
  var history = History(1, opening.landscape())
  for _ in 0..250 { history.step() }
  left = copy history
  history.look_at(2)
  expect history.shown().world.today == 100

  history.step()
  history.reshape(:clearing, Landscape())
  pupil = history.today.world.youngsters[0].ring
  expect history.teach(pupil, :opening, syllables_spelled("tro-wa")) is none
  history.look_at(4)
  expect matches(history.shown(), (left.today.world, left.today.landscape))
}

type Deed = hedge(u8) | clear | teach(u8, Part)
type Move = pass(u8) | do(Deed) | look(u8) | go_on(u8)
type Moves = List<Move> where it.size <= 12

fn reshaped(landscape: Landscape, deed: Deed) -> Landscape {
  :hedge(x) = deed else return Landscape()
  var planted = landscape
  planted.plant_hedge(vec2(F32(x % 180), 0), vec2(90, 138))
  planted
}

fn pupil_in(world: World, pick: u8) -> Ring {
  if world.youngsters.is_empty() { 0 } else { world.youngsters[pick % world.youngsters.size].ring }
}

// The model keeps no years. It lives a day again from the start, with the deeds of earlier days.
fn relived(deeds: [(Int, Deed)], day: Int) -> (World, Landscape) {
  var world = World(7, Landscape().land()), landscape = Landscape()
  for (done_on, deed) in deeds {
    world.run(done_on - world.today)
    if deed is :teach(pick, part) {
      _ = world.teach(pupil_in(world, pick), part, syllables_spelled("tro-wa"))
    } else {
      landscape = reshaped(landscape, deed)
      world.set_land(landscape.land())
    }
  }

  world.run(day - world.today)
  (world, landscape)
}

fn matches(island: Island, model: (World, Landscape)) -> Bool {
  is_same(island.world, model.0) and island.landscape == model.1
}

test "whatever is done, seen and taken back, each day is what the work before it led to" (
  moves: Moves,
) {
  set_time_limit(5m)
  var history = History(7, Landscape()), deeds = List<(Int, Deed)>(), today = 0
  for move in [Move.pass(130)] + moves {
    match move {
      :pass(days) => {
        for _ in 0..days { history.step() }
        today += days
      }
      :do(deed) => {
        if deed is :teach(pick, part) {
          _ = history.teach(pupil_in(history.today.world, pick), part, syllables_spelled("tro-wa"))
        } else {
          history.reshape(
            if deed == :clear { :clearing } else { :hedges },
            reshaped(history.today.landscape, deed),
          )
        }

        deeds.push((today, deed))
      }
      :look(pick) | :go_on(pick) => {
        first_day = pick % (today / 100 + 1) * 100
        earlier = deeds.filter(((day, _)) => day < first_day)
        history.look_at(first_day / 100 + 1)
        expect matches(history.shown(), relived(earlier, first_day))
        if move is :go_on(_) {
          history.go_on()
          (deeds, today) = (earlier, first_day)
        } else {
          history.look_at(today / 100 + 2)
        }
      }
    }
  }

  expect matches(history.shown(), relived(deeds, today))
  expect years_of(history) == List.filled_by(today / 100 + 1, k => k + 1)
}
