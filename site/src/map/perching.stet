// Where a territory's owner sits, once there are roads.
import math { tau }
import shading { Vec2, direction }
import ../rules/territories { Territory }
import ./atlas
import ./geometry { distance_to_line }

// How far from the middle of a road a bird is safe.
const verge: F32 = 3.2

// An owner keeps this far inside its borders, so that it's plain whose territory is whose.
const margin: F32 = 1.2

// It tries so many spots, in rings around its home that are one map unit apart.
const rings = 6
const spots_per_ring = 16

// Its home if that's clear of the traffic, and otherwise the nearest spot of its own that is. If
// there's none, it's the one that's farthest from a road.
pub fn perch_in(territory: Territory, stretches: [(Vec2, Vec2)]) -> Vec2 {
  home = atlas.home(territory)
  nearby = stretches.filter(((from, to)) => distance_to_line(home, from, to) < verge + rings)
  var best = home, most_room = room_at(home, nearby)
  for k in 0..rings * spots_per_ring {
    if most_room >= verge { break }
    offset = direction(F32(k) / spots_per_ring * tau) * F32(k / spots_per_ring + 1)
    spot = atlas.kept_inside(territory, home + offset, margin)
    room = room_at(spot, nearby)
    if room > most_room { (best, most_room) = (spot, room) }
  }

  best
}

fn room_at(spot: Vec2, stretches: [(Vec2, Vec2)]) -> F32 {
  var room = verge
  for (from, to) in stretches { room = min(room, distance_to_line(spot, from, to)) }
  room
}
