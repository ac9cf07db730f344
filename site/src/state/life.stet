// The world that's on the page, and the passing of its time.
import ../draw/timing { Time }
import ../history/diary { Groundwork }
import ../history/history { History }
import ../map/landscape { Landscape }
import ../map/opening
import ../rules/phrase { Phrase, Syllables }
import ../rules/ring { Ring }
import ../rules/song { Part }
import ../rules/world { World }

pub table Pace | label: Str | days_per_second: F64 | past_years_per_second: F64 {
  paused       | "Pause"    | 0                    | 0
  gentle       | "Play"     | 12.5                 | 1
  brisk        | "Fast"     | 50                   | 4
  flying       | "Faster"   | 200                  | 10
}

pub var history = opening.history()
pub var pace = Pace.gentle

pub live year_shown = @history.year_shown
pub live is_past = @year_shown is not none

pub live undoable = @history.undoable()

// The land and the birds are those of the day that's shown.
pub live landscape = @history.shown().landscape

// This isn't a live value, which would be compared with the last one at every frame.
pub fn world() -> World { @history.shown().world }

// The birds live with the same hedges and roads that the viewer sees.
tested claim world().land == @landscape.land()

// How much of today has gone by, so that birds can be drawn between one day and the next.
var part_of_day = 0.0
var seconds_played = 0.0

// How near it is to the next year's turn, while the past is played.
var part_of_year = 0.0

// A year gone by is a still picture, which is the same at every visit.
pub fn time() -> Time {
  if @is_past { return Time { day: F64(world().today), seconds: 0 } }
  Time { day: F64(world().today) + @part_of_day, seconds: @seconds_played }
}

pub fn set_pace(chosen: Pace) { @pace = chosen }

pub fn look_at(year: Int) {
  @history.look_at(year)
  (@pace, @part_of_year) = (:paused, 0)
}

// Today takes up the still picture where it stands.
pub fn go_on() {
  @history.go_on()
  (@part_of_day, @seconds_played) = (0, 0)
}

pub fn pass_time(seconds: F64) {
  if @pace == :paused { return }
  if @is_past { return play_past(seconds) }
  @seconds_played += seconds
  @part_of_day += seconds * @pace.days_per_second
  while @part_of_day >= 1 {
    @history.step()
    @part_of_day -= 1
  }
}

// Any time that's left over on reaching today is dropped, so that today is as it was left.
fn play_past(seconds: F64) {
  @part_of_year += seconds * @pace.past_years_per_second
  while @part_of_year >= 1 and @year_shown is some(year) {
    @history.look_at(year + 1)
    @part_of_year -= 1
  }

  if not @is_past { @pace = :paused }
}

// Returns whether that changed anything.
pub fn reshape(
  kind: Groundwork,
  change: fn(edit Landscape),
  is_same_stroke: Bool = false,
) -> ignorable Bool {
  var reshaped = @landscape
  change(edit reshaped)
  @history.reshape(kind, reshaped, is_same_stroke)
}

pub fn clear_land() { reshape(:clearing, (edit it) => it = Landscape()) }

pub fn teach(ring: Ring, part: Part, syllables: Syllables) -> Frozen<Phrase>? {
  @history.teach(ring, part, syllables)
}

pub fn undo() { @history.undo() }

// A new flock, with no dialects yet, takes over the same hedges and roads.
pub fn start_over() { @history = History(Random.below(1_000_000), @landscape) }
