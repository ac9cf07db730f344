// The diary as it reads on the day that's shown.
import ../rules/credit { Lesson, Singers, owners_with, syllables_from }
import ../rules/territories { Territory }
import ./diary { Entry }
import ./history { History }
import ./island { Island }

// `later` is work that hadn't been done by that day, and `done` is any other work on the land.
pub type Standing =
  | later
  | done
  | sung(whole: Size, in_part: Size)
  | pupil_is_young
  | last_sung(year: Int)

pub data Line { key entry: Entry, standing: Standing }

pub fn all(history: History) -> List<Line> {
  spec day = history.shown()
  claim result.map(line => line.entry) == history.today.diary.entries
  claim every line in result {
    (line.standing == :later) == not day.diary.entries.has(line.entry)
  }

  claim every line in result {
    if line.entry.work is :lesson(lesson) and line.standing != :later {
      if line.standing is :sung(whole, in_part) {
        whole == owners_with(2, lesson, day.world.flock, territories.count)
          and in_part == owners_with(1, lesson, day.world.flock, territories.count)
      } else {
        every territory: Territory { syllables_from(lesson, day.world.flock, territory) == 0 }
      }
    }
  }

  shown = history.shown()
  singers = shown.diary.singers_in(shown.world.flock)
  history.today.diary.entries.map(entry => {
    if history.year_shown is some(year) and entry.year >= year {
      return Line { entry, standing: :later }
    }

    :lesson(lesson) = entry.work else return Line { entry, standing: :done }
    Line { entry, standing: standing_of(lesson, singers, shown) }
  })
}

// A pupil always settles, and then holds its territory for over a year.
fn standing_of(lesson: Lesson, singers: Map<Lesson, Singers>, shown: Island) -> Standing {
  if singers.get(lesson) is some(found) { return :sung(found.whole.size, found.in_part.size) }
  if shown.world.youngsters.any(bird => bird.ring == lesson.pupil()) { return :pupil_is_young }
  :last_sung(shown.diary.last_sung.get(lesson) else panic("no year began with its pupil singing"))
}
