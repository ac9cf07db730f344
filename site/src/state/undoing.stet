// Taking back the viewer's latest piece of work.
import ../history/diary { Work }
import ../rules/phrase { spell }
import ../rules/ring { name_of }
import ./dragging
import ./life
import ./selection

pub live tip = if life.undoable is some(work) {
  "Take back {described(work)}"
} else {
  "There's nothing to take back"
}

fn described(work: Work) -> Text {
  match work {
    :land(:hedges) => "the hedge that you planted"
    :land(:roads) => "the road that you laid"
    :land(:gaps) => "the gap that you cut"
    :land(:clearing) => "your clearing of the land"
    :lesson(lesson) =>
      "the {lesson.part.name} “{spell(lesson.syllables)}” that you taught {name_of(lesson.pupil())}"
  }
}

pub fn undo() {
  work = life.undoable else return
  dragging.cut_short()
  life.undo()
  if work is :lesson(lesson) { selection.put_away(lesson) }
}
