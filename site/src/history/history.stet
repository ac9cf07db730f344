// The island as it is today, and as it was when each of the last years began.
import ../map/landscape { Landscape }
import ../rules/credit { Lesson }
import ../rules/phrase { Phrase, Syllables }
import ../rules/ring { Ring }
import ../rules/song { Part }
import ./diary { Entry, Groundwork, Work }
import ./island { Change, Island }

const years_kept = 200

// `first_days` has the oldest year first, and this one last. They share their phrases' histories,
// so each costs little more than its birds. `year_shown` is none unless the viewer is looking back.
// `latest` is the viewer's last piece of work, until that's undone or they go on from another day.
pub type History {
  pub readonly today: Island,
  pub readonly first_days: List<Frozen<Island>>,
  pub readonly year_shown: Int? = none,
  latest: Change? = none,
}
  // The timeline has each year's first day, up to this year's, and 200 of them at most.
  claim 1 <= @first_days.size <= 200
  claim every at, day in @first_days { day.world.today == (@first_year() + at - 1) * 100 }
  claim if @year_shown is some(year) { @first_year() <= year <= @today.year() }
  // A year is never changed while it's on the timeline. The oldest only leaves to make room, and
  // never comes back.
  claim every method {
    every at, day in @first_days {
      every was in old @first_days { was.world.today != day.world.today or identical(was, day) }
    }
  }
  claim every method {
    @first_year() == max((old self).first_year(), @today.year() - 199)
  }
  // While the viewer looks back, nothing but going on from there changes today or any year.
  claim every method except [go_on] {
    if old @year_shown is not none {
      identical(self, History { ..old self, year_shown: @year_shown })
    }
  }
  // A first day has all the work of earlier years, and none of its own year's or later ones'. It
  // also keeps any that has been undone since.
  claim every entry in @today.diary.entries { entry.year <= @today.year() }
  claim every day in @first_days { has_the_work_before(day.year(), day, @today) }
  claim every at, day in @first_days {
    every earlier in 0..at {
      has_the_work_before(@first_days[earlier].year(), @first_days[earlier], day)
    }
  }
  // Only undoing and going on take a line out of the diary.
  claim every method except [undo, go_on] {
    every entry in old @today.diary.entries { @today.diary.entries.has(entry) }
  }
  // The latest piece of work is all that the viewer has done since the island was as `before`.
  claim if @latest is some(change) { is_all_that_was_done(change, @today) }
  claim if @latest is some(change) and is_todays_groundwork(change, @today) {
    identical(@today.without(change), change.before.value)
  }
  claim every method except [reshape, teach, undo, go_on] { identical(@latest, old @latest) }

pub fn History.new(seed: Int, landscape: Landscape) -> History {
  today = Island(seed, landscape)
  History { first_days: [Frozen.of(today)], today }
}

pub fn History.first_year(self) -> Int { @today.year() - @first_days.size + 1 }

// This is none for a year that isn't on the timeline.
pub fn History.first_day_of(self, year: Int) -> Frozen<Island>? {
  if @first_year() <= year <= @today.year() { @first_days[year - @first_year()] } else { none }
}

pub fn History.shown(self) -> read Island {
  claim if @year_shown is some(year) {
    result.world.today == (year - 1) * 100
      and any day in @first_days { identical(day.value, result) }
  } else {
    identical(result, @today)
  }

  year = @year_shown else return @today
  @first_days[year - @first_year()].value
}

// Any year that isn't on the timeline, such as the next one, stands for today.
pub fn History.look_at(edit self, year: Int) {
  claim identical(self, History { ..old self, year_shown: @year_shown })
  claim @year_shown == if @first_days.any(day => day.year() == year) { some(year) } else { none }

  @year_shown = if @first_day_of(year) is none { none } else { year }
}

// Makes the day that's shown today. The island's own random numbers come back with it.
pub fn History.go_on(edit self) {
  claim identical(@today, (old self).shown()) and @year_shown is none
  claim if old @year_shown is some(year) {
    has_the_work_before(year, @today, old @today) and @undoable() is none
  }

  year = @year_shown else return
  @first_days.truncate(year - @first_year() + 1)
  (@today, @year_shown, @latest) = (@first_days[@first_days.size - 1].value, none, none)
}

// Today waits, just as it was left, while the viewer looks back.
pub fn History.step(edit self) {
  claim if old @year_shown is none { @today.world.today == old @today.world.today + 1 }
  claim if @today.year() != (old @today).year() {
    identical(@first_days[@first_days.size - 1].value, @today)
  }

  if @year_shown is not none { return }
  @today.step()
  if not @today.is_new_year() { return }
  if @first_days.size == years_kept { _ = @first_days.remove(0) }
  @first_days.push(Frozen.of(@today))
}

// Returns whether that changed anything. The later moves of a drag are undone with its first.
pub fn History.reshape(
  edit self,
  kind: Groundwork,
  take landscape: Landscape,
  is_same_stroke: Bool = false,
) -> ignorable Bool {
  claim result == (old @year_shown is none and landscape != old @today.landscape)
  claim if not result { identical(self, old self) }
  claim if result {
    @undoable() == :land(kind) and identical(@today.landscape, landscape)
  }

  claim if result and @latest is some(change) {
    if is_same_stroke and (old self).undoable() == :land(kind) {
      identical(@latest, old @latest)
    } else {
      identical(change.before.value, old @today)
    }
  }

  if @year_shown is not none or landscape == @today.landscape { return false }
  if not (is_same_stroke and @latest?.work == :land(kind)) {
    @latest = Change { work: :land(kind), before: Frozen.of(@today) }
  }

  @today.reshape(kind, landscape)
  true
}

pub fn History.teach(edit self, ring: Ring, part: Part, syllables: Syllables) -> Frozen<Phrase>? {
  claim if result is some(phrase) {
    @undoable() == :lesson(Lesson { part, syllables, learning: phrase.learning })
      and (@latest is some(change) and identical(change.before.value, old @today))
  } else {
    identical(self, old self)
  }

  if @year_shown is not none { return none }
  before = Frozen.of(@today)
  taught = try @today.teach(ring, part, syllables)
  @latest = Change { work: :lesson(Lesson.of(taught, part)), before }
  taught
}

// What Undo would take back. An adult's song never changes, so a lesson is there for good once its
// pupil has settled.
pub fn History.undoable(self) -> Work? {
  claim if @year_shown is none and @latest is some(change) {
    is_too_late = change.work is :lesson(lesson)
      and every bird in @today.world.youngsters { bird.ring != lesson.learning.ring }
    result == if is_too_late { none } else { some(change.work) }
  } else {
    result is none
  }

  if @year_shown is not none { return none }
  work = try @latest?.work
  :lesson(lesson) = work else return work
  if @today.world.youngsters.any(bird => bird.ring == lesson.pupil()) { work } else { none }
}

// Only today changes. Any year that has begun since the change stays as it was.
pub fn History.undo(edit self) {
  claim @undoable() is none and identical(@first_days, old @first_days)
  claim if (old self).undoable() is none { identical(self, old self) }
  claim if (old self).undoable() is not none and old @latest is some(change) {
    is_taken_back(change, old @today, @today)
  }

  // A stroke or a clearing that's undone on its own day leaves no mark, even on the random numbers.
  claim if old @year_shown is none
      and old @latest is some(change)
      and is_todays_groundwork(change, old @today) {
    identical(@today, change.before.value)
  }

  if @undoable() is not none and @latest is some(change) {
    (@today, @latest) = (@today.without(change), none)
  }
}

// A lesson that's undone on its own day leaves no mark either. That has to leave out the hash table
// of the pupil's `taught`, which no code can see, so it can't be a claim of `undo`'s.
pub proof fn an_undone_lesson_leaves_no_mark(
  history: History,
  ring: Ring,
  part: Part,
  syllables: Syllables,
) {
  claim if taught_and_undone(history, ring, part, syllables) is some(after) {
    identical(after, history.today)
  }

  maps_go_by_entries()
  if taught_and_undone(history, ring, part, syllables) is some(after) {
    (was, now) = (history.today.world.youngsters, after.world.youngsters)
    prove was.size == now.size
    if was.find_where(bird => bird.ring == ring) is some(at) {
      // It's the same bird that was taught and that forgot.
      prove now[at].ring == ring and not now[at].memory.taught.has(part)
      prove every other in 0..was.size { other == at or was[other].ring != ring }
      prove identical(now[at].memory.taught, was[at].memory.taught)
      prove identical(now[at].memory, was[at].memory)
      prove identical(now[at], was[at])
      prove every other in 0..was.size { identical(now[other], was[other]) }
    }

    prove identical(now, was)
  }
}

// This is none if the lesson is refused.
fn taught_and_undone(history: History, ring: Ring, part: Part, syllables: Syllables) -> Island? {
  var later = history
  if later.teach(ring, part, syllables) is none { return none }
  later.undo()
  later.today
}

spec fn is_todays_groundwork(change: Change, today: Island) -> Bool {
  change.work is :land(_) and change.before.world.today == today.world.today
}

spec fn has_the_work_before(year: Int, earlier: Island, later: Island) -> Bool {
  (every entry in earlier.diary.entries { entry.year < year })
    and every entry in later.diary.entries {
      entry.year >= year or earlier.diary.entries.has(entry)
    }
}

// Whether the diary has gained only this work's lines, and the land is changed only if it's a
// stroke or a clearing.
spec fn is_all_that_was_done(change: Change, today: Island) -> Bool {
  before = change.before.value
  before.world.today <= today.world.today
    and (every entry in before.diary.entries { today.diary.entries.has(entry) })
    and (every entry in today.diary.entries {
      before.diary.entries.has(entry) or entry.work == change.work
    })
    and if change.work is :lesson(_) {
      identical(today.landscape, before.landscape)
        and identical(today.world.land, before.world.land)
    }
}

// Whether the land and the diary's lines are as they were before this work, while the day and the
// birds stay as they are, but for a pupil's forgetting this lesson.
spec fn is_taken_back(change: Change, was: Island, now: Island) -> Bool {
  identical(now.landscape, change.before.landscape)
    and identical(now.world.land, change.before.world.land)
    and identical(now.diary.entries, change.before.diary.entries)
    and now.world.today == was.world.today
    and identical(now.world.flock, was.world.flock)
    and now.world.youngsters.size == was.world.youngsters.size
    and every at, bird in was.world.youngsters {
      if change.work is :lesson(lesson) and lesson.learning.ring == bird.ring {
        now.world.youngsters[at].has_forgotten_just(lesson.part, bird)
      } else {
        identical(now.world.youngsters[at], bird)
      }
    }
}
