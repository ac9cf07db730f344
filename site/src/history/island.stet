// All that there is to see on one day, and all that the days after it depend on.
import ../map/landscape { Landscape }
import ../rules/calendar { year_of }
import ../rules/phrase { Phrase, Syllables }
import ../rules/ring { Ring }
import ../rules/song { Part }
import ../rules/world { World }

pub type Island { pub readonly world: World, pub readonly landscape: Landscape }

pub fn Island.new(seed: Int, landscape: Landscape) -> Island {
  Island { world: World(seed, landscape.land()), landscape }
}

pub fn Island.year(self) -> Int { year_of(@world.today) }

pub fn Island.step(edit self) { @world.step() }

// Every change to the hedges and roads comes through here, so the birds always know of it.
pub fn Island.reshape(edit self, take landscape: Landscape) {
  @world.set_land(landscape.land())
  @landscape = landscape
}

pub fn Island.teach(edit self, ring: Ring, part: Part, syllables: Syllables) -> Frozen<Phrase>? {
  @world.teach(ring, part, syllables)
}
