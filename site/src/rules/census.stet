// A count of who sings what, which is taken at the start of each year.
import ./flock { Flock }
import ./song { Tune }
import ./territories { Territory }

pub data Dialect { tune: Tune, singers: List<Territory> }

// The dialects are in order of size, with the largest first.
pub data Census { year: Int, dialects: List<Dialect> }

pub fn Census.of(flock: Flock, year: Int) -> Census {
  var singers = Map<Tune, List<Territory>>()
  for territory in territories.all() {
    singers.get_or_insert(flock.owners[territory].song.tune(), []).push(territory)
  }

  dialects = singers.map((tune, places) => Dialect { tune, singers: places })
  Census { year, dialects: dialects.sorted_by(dialect => -dialect.singers.size) }
}

// Birds come and go between censuses, so this picks the newest of those who sing it today.
pub fn Dialect.newest_singer(self, flock: Flock) -> Territory? {
  claim (result is none) == not flock.owners.any(owner => owner.song.tune() == @tune)
  claim if result is some(territory) { flock.owners[territory].song.tune() == @tune }

  territories.all()
    .filter(territory => flock.owners[territory].song.tune() == @tune)
    .max_by(territory => flock.owners[territory].settled_on)
}
