// All that there is to see on one day, and all that the days after it depend on.
import ../map/landscape { Landscape }
import ../rules/calendar { days_per_year, year_of }
import ../rules/credit { Lesson }
import ../rules/phrase { Phrase, Syllables }
import ../rules/ring { Ring }
import ../rules/song { Part }
import ../rules/world { World }
import ./diary { Diary, Entry, Groundwork, Work }

pub type Island {
  pub readonly world: World,
  pub readonly landscape: Landscape,
  pub readonly diary: Diary = Diary(),
}

// One stroke, lesson or clearing, and the island as it was just before.
pub data Change { work: Work, before: Frozen<Island> }

pub fn Island.new(seed: Int, landscape: Landscape) -> Island {
  Island { world: World(seed, landscape.land()), landscape }
}

pub fn Island.year(self) -> Int { year_of(@world.today) }

pub fn Island.is_new_year(self) -> Bool { @world.today % days_per_year == 0 }

pub fn Island.step(edit self) {
  @world.step()
  if @is_new_year() { @diary.begin_year(@year(), @world.flock) }
}

// The birds are told of every change to the hedges and roads.
pub fn Island.reshape(edit self, kind: Groundwork, take landscape: Landscape) {
  @diary.note(Entry { year: @year(), work: :land(kind) })
  @world.set_land(landscape.land())
  @landscape = landscape
}

pub fn Island.teach(edit self, ring: Ring, part: Part, syllables: Syllables) -> Frozen<Phrase>? {
  claim @world.today == old @world.today
  claim if result is some(phrase) {
    noted = Entry {
      year: @year(),
      work: :lesson(Lesson { part, syllables: phrase.syllables, learning: phrase.learning }),
    }

    every entry: Entry {
      @diary.entries.has(entry) == (entry == noted or (old @diary).entries.has(entry))
    }
  } else {
    identical(self, old self)
  }

  taught = try @world.teach(ring, part, syllables)
  @diary.note(Entry { year: @year(), work: :lesson(Lesson.of(taught, part)) })
  taught
}

// The change has to be the latest. What the birds have done since then stays done.
pub fn Island.without(take self, change: Change) -> Island {
  if change.work is :lesson(lesson) { @world.forget(lesson.pupil(), lesson.part) }
  @world.set_land(change.before.world.land)
  @landscape = change.before.landscape
  @diary.go_back_to(change.before.diary)
  self
}
