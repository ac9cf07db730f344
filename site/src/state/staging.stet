// Gathers the page's state into a scene to draw.
import browser
import shading { Vec2 }
import ../draw/birds
import ../draw/guides
import ../draw/palette { crimson, ink, paper }
import ../draw/scene { Scene }
import ../draw/segments { Segment }
import ../draw/spotlight { Spotlight }
import ../map/landscape
import ../map/roads
import ./cursor
import ./dragging
import ./life
import ./listening
import ./marker
import ./selection
import ./teaching
import ./tools
import ./viewport

pub fn draw(canvas: HTMLCanvasElement) {
  seconds = F32(selection.seconds_traced)
  scene = Scene {
    world: life.world(),
    landscape: life.landscape,
    time: life.time(),
    spotlight: selection.trail.map(trail => Spotlight { trail, seconds }),
    lit: selection.lit,
    bubbles: listening.solos().map(solo => solo.bubble),
    guides: followed_ring() + tool_guides() + key_marker(),
  }

  scene.draw(canvas, viewport.lens.camera())
}

// An adult is marked by its bubble. Any other bird gets a ring, even where it was last seen.
fn followed_ring() -> List<Segment> {
  followed = selection.bird else return []
  if selection.has_left {
    return guides.dashed_ring(life.landscape.perches[followed.place()], 2.8, ink)
  }

  :young(youngster) = followed else return []
  guides.dashed_ring(birds.middle_of(youngster, life.landscape.perches, life.time()), 2.4, ink)
}

fn tool_guides() -> List<Segment> {
  match (tools.tool, cursor.place else dragging.latest_place()) {
    (:hedge, _) => guides.line(dragging.latest_line(), paper)
    (:road, some(place)) => guides.dashed_ring(place, roads.noise_reach, ink)
    (:gap, some(place)) => guides.dashed_ring(place, landscape.gap_radius, ink)
    (:teach, some(place)) => pupil_ring(place)
    else => []
  }
}

fn key_marker() -> List<Segment> {
  if marker.place is some(place) { guides.cross(place) } else { [] }
}

// The bird that a touch would teach gets a ring, with a line to it from the pointer.
fn pupil_ring(place: Vec2) -> List<Segment> {
  :pupil(bird) = teaching.choice_at(place) else return []
  pupil = birds.middle_of(bird, life.landscape.perches, life.time())
  edge = pupil + (place - pupil).normalize_or_zero() * min((place - pupil).length(), 2.6)
  guides.dashed_ring(pupil, 2.6, crimson) + guides.line([place, edge], crimson)
}
