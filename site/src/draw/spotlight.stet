// While a phrase is traced, the territories where it isn't sung fade back.
import shading { smoothstep }
import ../rules/territories { Territory }
import ../rules/trail { Trail }

// `seconds` is how long ago the phrase was touched.
pub data Spotlight { trail: Trail, seconds: F32 }

// From 0.0 for a territory at full strength, to 1.0.
pub fn fading(spotlight: Spotlight?, territory: Territory) -> F32 {
  lit = spotlight else return 0
  if lit.trail.singers.has(territory) { return 0 }

  // A rare phrase only fades the map part of the way, or there would be nothing left to see.
  depth = min(0.5 + F32(lit.trail.singers.size) / 24, 1)
  smoothstep(0, 0.4, lit.seconds) * depth
}
