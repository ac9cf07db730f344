// The island as it is today, and as it was when each of the last years began.
import ../map/landscape { Landscape }
import ../rules/phrase { Phrase, Syllables }
import ../rules/ring { Ring }
import ../rules/song { Part }
import ./diary { Groundwork }
import ./island { Island }

const years_kept = 200

// `first_days` has the oldest year first, and this one last. They share their phrases' histories,
// so each costs little more than its birds. `year_shown` is none unless the viewer is looking back.
pub type History {
  pub readonly today: Island,
  pub readonly first_days: List<Frozen<Island>>,
  pub readonly year_shown: Int? = none,
}

pub fn History.new(seed: Int, landscape: Landscape) -> History {
  today = Island(seed, landscape)
  History { first_days: [Frozen.of(today)], today }
}

pub fn History.first_year(self) -> Int { @today.year() - @first_days.size + 1 }

// This is none for a year that isn't on the timeline.
pub fn History.first_day_of(self, year: Int) -> Frozen<Island>? {
  if @first_year() <= year <= @today.year() { @first_days[year - @first_year()] } else { none }
}

pub fn History.shown(self) -> read Island {
  year = @year_shown else return @today
  @first_days[year - @first_year()].value
}

// Any year that isn't on the timeline, such as the next one, stands for today.
pub fn History.look_at(edit self, year: Int) {
  @year_shown = if @first_year() <= year <= @today.year() { year } else { none }
}

// Makes the day that's shown today. The island's own random numbers come back with it.
pub fn History.go_on(edit self) {
  year = @year_shown else return
  @first_days.truncate(year - @first_year() + 1)
  (@today, @year_shown) = (@first_days[@first_days.size - 1].value, none)
}

// Today waits, just as it was left, while the viewer looks back.
pub fn History.step(edit self) {
  if @year_shown is not none { return }
  @today.step()
  if not @today.is_new_year() { return }
  if @first_days.size == years_kept { _ = @first_days.remove(0) }
  @first_days.push(Frozen.of(@today))
}

pub fn History.reshape(edit self, kind: Groundwork, take landscape: Landscape) {
  if @year_shown is none { @today.reshape(kind, landscape) }
}

pub fn History.teach(edit self, ring: Ring, part: Part, syllables: Syllables) -> Frozen<Phrase>? {
  if @year_shown is none { @today.teach(ring, part, syllables) } else { none }
}
