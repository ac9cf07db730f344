// The bird that the viewer is following, the phrase of its that's being traced, and the lesson
// whose singers are lit.
import ../rules/bird { Bird, find }
import ../rules/credit { Lesson, Singers, singers_by_lesson }
import ../rules/flock { Flock }
import ../rules/phrase { Phrase }
import ../rules/ring { Ring }
import ../rules/song { Part }
import ../rules/territories { Territory }
import ../rules/trail { Trail }
import ../sound/speaker
import ./life

data Touched { part: Part, phrase: Frozen<Phrase> }

// A bird that has left the map stays here as it was last seen.
pub var bird: Bird? = none
pub var has_left = false

var touched: Touched? = none
pub var seconds_traced = 0.0

pub live trail = trail_to(@bird, @touched, life.world().flock)

fn trail_to(followed: Bird?, choice: Touched?, flock: Flock) -> Trail? {
  Touched { part, phrase } = try choice
  Trail.of(phrase, part, (try followed).journey(), flock)
}

// A lesson stays chosen from one year to another, and its singers are those of the day that's
// shown.
pub var lesson: Lesson? = none

pub live lit =
  @lesson.map(chosen => singers_by_lesson(life.world().flock).get(chosen) else Singers {})

tested claim if @lesson is some(chosen) { life.history.today.diary.has(chosen) }

pub live is_highlighting = @trail is not none or @lesson is not none

pub fn close_card() { (@bird, @touched) = (none, none) }

pub fn drop_lesson() { @lesson = none }

pub fn clear() {
  close_card()
  drop_lesson()
}

// The pupil's card stays open, without the lesson that it has forgotten.
pub fn put_away(forgotten: Lesson) {
  if @lesson == forgotten { drop_lesson() }
  if @touched is some(Touched { part, phrase }) and forgotten.is_taught_in(phrase, part) {
    @touched = none
  }

  catch_up()
}

pub fn choose_lesson(chosen: Lesson) {
  close_card()
  @lesson = chosen
}

pub fn follow(ring: Ring) {
  (@bird, @has_left, @touched) = (find(life.world(), ring), false, none)
}

// The phrase has to be one that the followed bird learned.
pub fn trace_phrase(part: Part, phrase: Frozen<Phrase>) {
  (@touched, @seconds_traced) = (Touched { part, phrase }, 0)
  speaker.play([phrase.syllables])
}

pub fn trace_owner(territory: Territory, part: Part) {
  owner = life.world().flock.owners[territory]
  follow(owner.ring)
  trace_phrase(part, owner.song.phrase(part))
}

pub fn pass_time(seconds: F64) { @seconds_traced += seconds }

// Brings the followed bird up to date, after the world has moved on.
pub fn catch_up() {
  ring = @bird?.ring() else return
  if find(life.world(), ring) is some(latest) { @bird = latest } else { @has_left = true }
}
