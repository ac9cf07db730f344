// The tool that's in hand, and what a tap does with it.
import shading { Vec2 }
import ./dragging
import ./life
import ./listening
import ./selection
import ./teaching

pub table Tool | label: Str | key: Str | hint: Str {
  listen       | "Listen"   | "l"      | "Touch a bird, or any phrase that it sings, to see the path by which it arrived."
  hedge        | "Hedge"    | "h"      | "Drag to plant a hedge. Songs and young birds can't cross it."
  road         | "Road"     | "r"      | "Drag to lay a road. Its noise masks the low notes, which are blue and violet."
  gap          | "Gap"      | "g"      | "Drag over a hedge or a road to open a gap in it."
  teach        | "Teach"    | "t"      | "Compose a phrase, and touch a young bird to teach it. Adults never change their songs."
}

// With any other tool, a drag moves the map.
pub fn Tool.draws(self) -> Bool { self is :hedge | :road | :gap }

// The past can only be listened to.
pub fn is_available(wanted: Tool) -> Bool { wanted == :listen or not life.is_past }

pub var tool = Tool.listen

tested claim is_available(@tool)

// A trace invites touches on the map, which with another tool would change the land.
tested claim @tool == :listen or (selection.bird is none and selection.lesson is none)

// A trace fades the map, so it's put away to make room for any other work.
pub fn choose(chosen: Tool) {
  if not is_available(chosen) { return }
  if chosen != @tool { dragging.cut_short() }
  @tool = chosen
  listening.hover(none)
  if chosen != :listen { selection.clear() }
}

pub fn tap(place: Vec2) {
  match @tool {
    :hedge => life.reshape(:hedges, (edit it) => it.plant_near(place))
    :gap => life.reshape(:gaps, (edit it) => it.cut_gap(place, place))
    :listen => {
      listening.touch(place)
      selection.drop_lesson()
    }
    :teach => if teaching.teach_near(place) { @tool = :listen }
    :road => {}
  }
}
