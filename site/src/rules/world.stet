// All the birds on their land, a day at a time. There's nothing here about how they look.
import random { Rng }
import ./calendar { Day, days_per_year, year_of }
import ./census { Census }
import ./flock { Adult, Flock }
import ./land { Land }
import ./phrase { Phrase, Syllables }
import ./ring { Ring }
import ./song { Part }
import ./territories { Territory }
import ./youngster { Youngster }

const daily_hatching_chance = 0.75
const censuses_kept = 60

// How long the world remembers a territory's last owner.
pub const farewell_days = 24

pub data Farewell { adult: Adult, territory: Territory, day: Day }

pub type World {
  pub land: Land,
  pub readonly flock: Flock,
  pub readonly youngsters: List<Youngster> = [],
  pub readonly farewells: List<Farewell> = [],
  pub readonly censuses: List<Census>,
  pub readonly today: Day = 0,
  rng: Rng,
}

pub fn World.new(seed: Int, land: Land) -> World {
  var rng = random.new(seed)
  flock = Flock.founded(edit rng)
  World { land, censuses: [Census.of(flock, 1)], flock, rng }
}

pub fn World.run(edit self, days: Size) {
  for _ in 0..days { @step() }
}

pub fn World.step(edit self) {
  @today += 1
  @farewells.retain(farewell => @today < farewell.day + farewell_days)

  var departed = List<Ring>()
  for at in 0..@youngsters.size {
    if @youngsters[at].is_due(@today) and not @give_turn(at) { departed.push(@youngsters[at].ring) }
  }

  @youngsters.retain(youngster => not departed.has(youngster.ring))
  if @rng.chance(daily_hatching_chance) {
    @youngsters.push(Youngster(@flock.hatch(), @rng.below(territories.count), @today))
  }

  if @today % days_per_year == 0 { @take_census() }
}

fn World.take_census(edit self) {
  if @censuses.size == censuses_kept { _ = @censuses.remove(0) }
  @censuses.push(Census.of(@flock, year_of(@today)))
}

// Returns whether the bird is still young and on the map.
fn World.give_turn(edit self, at: Size) -> Bool {
  outcome = @youngsters[at].take_turn(@flock, @land, @today, edit @rng)
  match outcome {
    :carries_on => {}
    :settles => @settle(at)
    :is_gone => @flock.leave(@youngsters[at].ring)
  }

  outcome == :carries_on
}

fn World.settle(edit self, at: Size) {
  territory = @youngsters[at].place()
  @farewells.push(Farewell { adult: @flock.owners[territory], territory, day: @today })
  @flock.settle(@youngsters[at].as_newcomer(), territory, @land, @today, edit @rng) catch _ {
    panic("a bird asked for a territory that it couldn't have")
  }
}

// Only a young bird can learn, and not once it has given up. Returns the phrase as it learned it.
pub fn World.teach(edit self, ring: Ring, part: Part, syllables: Syllables) -> Frozen<Phrase>? {
  at = try @youngsters.find_where(youngster => youngster.ring == ring)
  if @youngsters[at].stage == :leaving { return none }
  @youngsters[at].teach(part, syllables, @today)
  @youngsters[at].memory.gifts.get(part)
}
