// Watches a running world, and works out by hand where each bird should look for a territory, and
// which song it should keep.
import random { Rng }
import ./land { Land, Reach }
import ./song { Tune }
import ./territories { Border, Territory }
import ./world { World, run }
import ./youngster { Youngster }

fn patchy_land(edit rng: Rng) -> Land {
  hedges = territories.all_borders().filter(_ => rng.chance(0.3))
  Land { hedges: Set.of(hedges), noisy: Set.of(territories.all().filter(_ => rng.chance(0.4))) }
}

// `sung` has each territory's tune.
fn plain_score(tune: Tune, place: Territory, sung: [Tune], land: Land) -> Int {
  var score = 0
  for other in territories.adjoining(place) {
    if land.hedges.has(Border { first: min(place, other), second: max(place, other) }) { continue }
    for part, sounds in tune {
      for beat, sound in sounds {
        is_masked = land.noisy.has(place) and sound.pitch is :violet | :blue
        if sound == sung[other][part][beat] and not is_masked { score += 1 }
      }
    }
  }

  score
}

fn first_best(tunes: [Tune], place: Territory, sung: [Tune], land: Land) -> Size {
  scores = tunes.map(tune => plain_score(tune, place, sung, land))
  scores.find_where(score => score == scores.max()) else panic("it practiced nothing")
}

// The cases in which a mistake would show.
type Telling = late_song_kept | swayed_by_hedges | swayed_by_noise | new_neighbor_today

// The land is changed twice along the way.
fn watch_settlers(seed: Int) -> List<Telling> {
  var rng = random.new(seed), land = patchy_land(edit rng), world = World(seed, land)
  var sung = world.flock.owners.map(owner => owner.song.tune()), seen = List<Telling>()
  for day in 0..1500 {
    if day is 500 | 1000 {
      land = patchy_land(edit rng)
      world.set_land(land)
    }

    hopefuls = world.youngsters
    world.step()
    var taken = List<Territory>()
    for bird in hopefuls {
      (place, heir) = (bird.place(), world.flock.owners[bird.place()])
      if heir.ring != bird.ring { continue }
      tunes = bird.memory.practiced.map(attempt => attempt.tune())
      best = first_best(tunes, place, sung, land)
      expect heir.song.tune() == tunes[best]
      expect heir.auditions.map(it => (it.song.tune(), it.score))
        == tunes.map(tune => (tune, plain_score(tune, place, sung, land)))

      (unhedged, quiet) = (Land { noisy: land.noisy }, Land { hedges: land.hedges })
      if best >= 2 { seen.push(:late_song_kept) }
      if best != first_best(tunes, place, sung, unhedged) { seen.push(:swayed_by_hedges) }
      if best != first_best(tunes, place, sung, quiet) { seen.push(:swayed_by_noise) }
      if land.neighbors(place).any(other => taken.has(other)) { seen.push(:new_neighbor_today) }
      sung[place] = tunes[best]
      taken.push(place)
    }

    expect world.flock.owners.map(owner => owner.song.tune()) == sung
  }

  seen
}

test "each bird keeps its best song for the land and the neighbors that it finds" {
  set_time_limit(2m)
  seen = [1, 2, 3, 4].flat_map(watch_settlers)
  for kind in Telling.all { expect seen.count(it => it == kind) > 12 }
}

// Each open territory within two hops, with its best score there, less three for each hop.
fn prospects(bird: Youngster, world: World) -> List<(Reach, Int)> {
  sung = world.flock.owners.map(owner => owner.song.tune())
  world.land.within_reach(bird.place(), 2).filter_map(reach => {
    if world.flock.owners[reach.territory].old_from > world.today { return none }
    scores =
      bird.memory.practiced.map(it => plain_score(it.tune(), reach.territory, sung, world.land))
    (reach, (try scores.max()) - 3 * reach.hops)
  })
}

test "a searching bird makes for the open territory where it will be best understood" {
  set_time_limit(2m)
  var rng = random.new(1), world = World(1, patchy_land(edit rng)), hops_made = List<Size>()
  for _ in 0..40 {
    run(edit world, 30)
    for bird in world.youngsters.filter(it => it.stage is :practicing | :searching) {
      var searcher = copy bird
      outcome = searcher.take_turn(world.flock, world.land, world.today, edit rng)
      best = prospects(bird, world).max_by(((_, worth)) => worth).map(((reach, _)) => reach)
      expect (outcome == :settles) == (best?.hops == 0)
      if best is some(goal) and searcher.stage != :leaving {
        expect searcher.place() == goal.first_hop
        hops_made.push(goal.hops)
      }
    }
  }

  for hops in 0..=2 { expect hops_made.count(it => it == hops) > 30 }
}
