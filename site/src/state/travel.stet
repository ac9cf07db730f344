// Moving along the timeline.
import ./life
import ./selection
import ./tools

// Today comes just after this year's first day.
pub live today_stop = life.history.today.year() + 1
pub live stop = life.year_shown else @today_stop

// A card is about a bird on one day, so it doesn't come along to another year.
pub fn go_to(year: Int) {
  if year != @stop { selection.close_card() }
  life.look_at(year)
  if life.is_past { tools.choose(:listen) }
}

pub fn back_to_today() { go_to(@today_stop) }

// A button that disables itself hands the focus to the slider, so the keyboard keeps its place.
pub fn focus_timeline() { Window.focus("years") }
