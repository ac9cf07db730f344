// The three buttons that throw away the viewer's work, each of which asks first.
import widgets/dialog
import ./life
import ./selection
import ./travel

pub action ask_to_clear_land() {
  skip if running

  agrees = await dialog.confirm(
    "Clear the land?",
    detail: "Every hedge and road will go, from today on. Earlier years, the birds, their songs and the phrases that you've taught will stay.",
    accept: "Clear it",
    is_destructive: true,
  )
  if agrees { life.clear_land() }
}

pub action ask_for_new_flock() {
  skip if running

  agrees = await dialog.confirm(
    "Start a new flock?",
    detail: "Every bird will go, for good, with its songs and the phrases that you've taught. So will your diary and the timeline's years, and it will be year 1 again. The hedges and roads will stay.",
    accept: "Start again",
    is_destructive: true,
  )
  if not agrees { return }
  selection.clear()
  life.start_over()
}

// The past stands still behind the question, so that it's about the year that's in view.
pub action ask_to_go_on() {
  skip if running

  year = life.year_shown else return
  pace = life.pace
  life.set_pace(:paused)
  agrees = await dialog.confirm(
    "Go on from year {year}?",
    detail: "Its first day will become today. The later years will go, for good, and so will your work from year {year} on. Earlier years and earlier work will stay.",
    accept: "Go on",
    is_destructive: true,
  )
  if not agrees { return life.set_pace(pace) }
  life.go_on()
  if selection.lesson is some(lesson) and not life.history.today.diary.has(lesson) {
    selection.drop_lesson()
  }

  travel.focus_timeline()
}
