// One bird that the viewer is following, at whatever stage of its life.
import ./flock { Adult }
import ./ring { Ring }
import ./territories { Territory }
import ./world { World }
import ./youngster { Youngster }

pub type Bird = young(Youngster) | grown(Adult)

// This is none once the bird has left the map.
pub fn find(world: World, ring: Ring) -> Bird? {
  if world.flock.owners.first_where(it => it.ring == ring) is some(adult) { return :grown(adult) }
  :young(try world.youngsters.first_where(it => it.ring == ring))
}

pub fn Bird.ring(self) -> Ring {
  match self {
    :young(youngster) => youngster.ring
    :grown(adult) => adult.ring
  }
}

pub fn Bird.journey(self) -> List<Territory> {
  match self {
    :young(youngster) => youngster.journey
    :grown(adult) => adult.journey
  }
}

pub fn Bird.place(self) -> Territory {
  @journey().last() else panic("every bird hatched somewhere")
}
