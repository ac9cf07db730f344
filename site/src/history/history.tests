import shading { vec2 }
import ../map/opening
import ../rules/calendar { days_per_year }
import ../rules/songbook { syllables_spelled }
import ../rules/world { World, run }

pub fn step_into(edit history: History, year: Int) {
  while history.today.year() < year { history.step() }
}

// A World's random numbers can't be compared, but the days that follow from them can.
fn is_same(one: World, other: World) -> Bool {
  var (first, second) = (one, other)
  run(edit first, 20)
  run(edit second, 20)
  first.today == second.today
    and first.flock == second.flock
    and first.youngsters == second.youngsters
}

fn years_of(history: History) -> List<Int> { history.first_days.map(day => day.world.census.year) }

test "the last 200 years are kept, counting this one" {
  set_time_limit(2m)
  var history = History(1, Landscape())
  expect years_of(history) == [1]
  step_into(edit history, 200)
  for _ in 0..99 { history.step() }
  expect years_of(history) == List.filled_by(200, k => k + 1)

  history.step()
  expect years_of(history) == List.filled_by(200, k => k + 2)
  expect [1, 2, 201, 202].map(year => history.first_day_of(year)?.world.today)
    == [none, 100, 20_000, none]

  // A year that has left doesn't come back.
  history.look_at(5)
  history.go_on()
  expect years_of(history) == [2, 3, 4, 5] and history.today.world.today == 400
}

test "each year before the opening is kept as a world that simply ran would have it" {
  set_time_limit(2m)
  history = opening.history()
  var world = World(155, opening.landscape().land())
  for day in history.first_days {
    expect day.world.today == world.today and day.world.census == world.census
    expect day.world.youngsters.map(bird => bird.journey) == world.youngsters.map(it => it.journey)
    run(edit world, days_per_year)
  }

  expect history.first_days.size == 61
}

test "nothing can be done in the past, and today waits" {
  var history = History(1, opening.landscape())
  for _ in 0..250 { history.step() }
  left = copy history
  history.look_at(2)
  expect history.shown().world.today == 100

  history.step()
  history.reshape(:clearing, Landscape())
  pupil = history.today.world.youngsters[0].ring
  expect history.teach(pupil, :opening, syllables_spelled("tro-wa")) is none
  history.look_at(4)
  expect matches(history.shown(), Model {
    world: left.today.world,
    landscape: left.today.landscape,
  })
}

// `drag_on` is more of the last hedge's stroke, if that's the latest work.
type Deed = hedge(u8) | drag_on(u8) | clear | teach(u8, Part)
type Move = pass(u8) | do(Deed) | do_and_undo(Deed, u8?) | undo | look(u8) | go_on(u8)
type Moves = List<Move> where it.size <= 12

// `undone_on` is a later day, since a deed that's undone on its own day is struck out.
data Done { day: Int, deed: Deed, undone_on: Int? = none }

fn reshaped(landscape: Landscape, deed: Deed) -> Landscape {
  (:hedge(x) | :drag_on(x)) = deed else return Landscape()
  var planted = landscape
  planted.plant_hedge(vec2(F32(x % 180), 0), vec2(90, 138))
  planted
}

fn pupil_in(world: World, pick: u8) -> Ring {
  if world.youngsters.is_empty() { 0 } else { world.youngsters[pick % world.youngsters.size].ring }
}

fn kind_of(deed: Deed) -> Groundwork {
  if deed == :clear { :clearing } else { :hedges }
}

// `work` has an entry for each deed that stands, with the newest first.
data Model { world: World, landscape: Landscape, work: List<Entry> = [] }

// Returns whether that changed anything.
fn Model.do(edit self, deed: Deed) -> Bool {
  year = @world.today / 100 + 1
  if deed is :teach(pick, part) {
    syllables = syllables_spelled("tro-wa")
    taught = @world.teach(pupil_in(@world, pick), part, syllables) else return false
    @work.insert(0, Entry {
      year,
      work: :lesson(Lesson { part, syllables, learning: taught.learning }),
    })
  } else {
    if reshaped(@landscape, deed) == @landscape { return false }
    @landscape = reshaped(@landscape, deed)
    @world.set_land(@landscape.land())
    @work.insert(0, Entry { year, work: :land(kind_of(deed)) })
  }

  true
}

// The model keeps no years. It lives a day again from the start, with the deeds of earlier days.
fn relived(deeds: [Done], day: Int) -> Model {
  var model = Model { world: World(7, Landscape().land()), landscape: Landscape() }
  var standing = List<Deed>()
  for at, done in deeds {
    run(edit model.world, done.day - model.world.today)
    expect model.do(done.deed)
    if done.undone_on is none { standing.push(done.deed) }
    undone_on = done.undone_on else continue
    if deeds.get(at + 1) is some(next) and next.deed is :drag_on(_) { continue }

    run(edit model.world, undone_on - model.world.today)
    if model.work[0].work is :lesson(lesson) {
      model.world.forget(lesson.learning.ring, lesson.part)
    }

    model.work.remove_range(0, model.work.size - standing.size)
    model.landscape = Landscape()
    for deed in standing.filter(it => it is not :teach(_, _)) {
      model.landscape = reshaped(model.landscape, deed)
    }

    model.world.set_land(model.landscape.land())
  }

  run(edit model.world, day - model.world.today)
  model
}

fn matches(island: Island, model: Model) -> Bool {
  is_same(island.world, model.world)
    and island.landscape == model.landscape
    and island.diary.entries == Set.of(model.work).keys()
}

// A history, beside the deeds that should have led to it. `latest` is where the last piece of work
// begins among them.
data Trial { history: History, deeds: List<Done> = [], latest: Int? = none, today: Int = 0 }

fn Trial.pass(edit self, days: u8) {
  for _ in 0..days { @history.step() }
  @today += days
}

fn Trial.do(edit self, deed: Deed) {
  if deed is :teach(pick, part) {
    _ = @history.teach(pupil_in(@history.today.world, pick), part, syllables_spelled("tro-wa"))
  } else {
    landscape = reshaped(@history.today.landscape, deed)
    @history.reshape(kind_of(deed), landscape, is_same_stroke: deed is :drag_on(_))
  }

  var model = relived(@deeds, @today)
  if not model.do(deed) { return }
  is_mid_stroke = @latest is some(at) and @deeds[at].deed is :hedge(_)
  logged: Deed = if deed is :drag_on(x) and not is_mid_stroke { :hedge(x) } else { deed }
  if logged is not :drag_on(_) { @latest = @deeds.size }
  @deeds.push(Done { day: @today, deed: logged })
}

fn Trial.undo(edit self) {
  model = relived(@deeds, @today)
  is_too_late = model.work.first()?.work is some(:lesson(lesson))
    and not model.world.youngsters.any(bird => bird.ring == lesson.learning.ring)
  expect @history.undoable()
    == if @latest is none or is_too_late { none } else { model.work[0].work }
  @history.undo()
  at = @latest.take() else return
  if is_too_late { return }
  if @deeds[at].day == @today { @deeds.truncate(at) }
  for edit done in @deeds[at..] { done.undone_on = @today }
}

fn Trial.look(edit self, pick: u8, goes_on: Bool) {
  first_day = pick % (@today / 100 + 1) * 100
  var earlier = @deeds.filter(done => done.day < first_day)
  for edit done in earlier {
    if done.undone_on is some(day) and day >= first_day { done.undone_on = none }
  }

  @history.look_at(first_day / 100 + 1)
  @history.undo()
  expect matches(@history.shown(), relived(earlier, first_day))
  if goes_on {
    @history.go_on()
    (@deeds, @latest, @today) = (earlier, none, first_day)
  } else {
    @history.look_at(@today / 100 + 2)
  }
}

fn try_out(moves: [Move]) {
  var trial = Trial { history: History(7, Landscape()) }
  for move in [Move.pass(130)] + moves {
    match move {
      :pass(days) => trial.pass(days)
      :do(deed) => trial.do(deed)
      :do_and_undo(deed, days) => {
        trial.do(deed)
        trial.pass(days else 0)
        trial.undo()
      }
      :undo => trial.undo()
      :look(pick) => trial.look(pick, goes_on: false)
      :go_on(pick) => trial.look(pick, goes_on: true)
    }
  }

  expect matches(trial.history.shown(), relived(trial.deeds, trial.today))
  expect years_of(trial.history) == List.filled_by(trial.today / 100 + 1, k => k + 1)
}

test "whatever is done, seen and taken back, each day is what the work before it led to" (
  moves: Moves,
) {
  set_time_limit(5m)
  try_out(moves)
}

test "a drag through the new year is undone whole, and that year's first day keeps its part" {
  drag: List<Move> = [:do(:hedge(20)), :do(:hedge(60)), :pass(80), :do(:drag_on(150)), :undo]
  try_out(drag + each([], [Move.look(2)], [Move.go_on(2), :undo], [Move.go_on(1)]))
}

test "a lesson is undone in the next year, unless its pupil has settled" {
  try_out([
    :pass(65),
    :do(:hedge(20)),
    :do_and_undo(:teach(each(0, 20, 40), :middle), each(10, 200)),
  ])
}
