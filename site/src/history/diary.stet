// What the viewer has done, and how long each lesson was sung.
import ../rules/credit { Lesson, Singers, singers_by_lesson }
import ../rules/flock { Flock }

pub type Groundwork = hedges | roads | gaps | clearing
pub type Work = lesson(Lesson) | land(Groundwork)
pub data Entry { year: Int, work: Work }

// The newest entry is first. `last_sung` has the last year that began with a singer of each lesson.
pub type Diary {
  pub readonly entries: List<Entry> = [],
  pub readonly last_sung: Map<Lesson, Int> = Map(),
}

pub fn Diary.new() -> Diary { Diary {} }

pub fn Diary.has(self, lesson: Lesson) -> Bool {
  @entries.any(entry => entry.work == :lesson(lesson))
}

// More of the same work in a year shares its entry, and brings that to the top.
pub fn Diary.note(edit self, entry: Entry) {
  claim @entries.first() == entry and @entries.count(it => it == entry) == 1
  claim every other: Entry {
    @entries.has(other) == (other == entry or (old @entries).has(other))
  }

  @entries.retain(other => other != entry)
  @entries.insert(0, entry)
}

// Takes out all that has been noted since, and puts the lines back in their order.
pub fn Diary.go_back_to(edit self, earlier: Diary) { @entries = earlier.entries }

pub fn Diary.begin_year(edit self, year: Int, flock: Flock) {
  for lesson, _ in @singers_in(flock) { @last_sung[lesson] = year }
}

// Tracing every song is only worth its time once there has been a lesson.
pub fn Diary.singers_in(self, flock: Flock) -> Map<Lesson, Singers> {
  if @entries.any(entry => entry.work is :lesson(_)) { singers_by_lesson(flock) } else { Map() }
}
