// The two buttons that throw away the viewer's work, each of which asks first.
import widgets/dialog
import ./life
import ./selection

pub action ask_to_clear_land() {
  skip if running

  agrees = await dialog.confirm(
    "Clear the land?",
    detail: "Every hedge and road will go, for good. The birds, their songs and the phrases that you've taught will stay.",
    accept: "Clear it",
    is_destructive: true,
  )
  if agrees { life.clear_land() }
}

pub action ask_for_new_flock() {
  skip if running

  agrees = await dialog.confirm(
    "Start a new flock?",
    detail: "Every bird will go, for good, with its songs and the phrases that you've taught, and it will be year 1 again. The hedges and roads will stay.",
    accept: "Start again",
    is_destructive: true,
  )
  if not agrees { return }
  selection.clear()
  life.start_over()
}
