// The path by which a phrase came to a bird.
import ./flock { Flock }
import ./journey { way_from, without_loops }
import ./phrase { Beat, Phrase, source_of }
import ./song { Part }
import ./territories { Territory }

// A leg begins with the phrase in which the syllables at `beats` were first sung. `copies` counts
// the birds who learned them after that, and `way` is where they went, leaving out any loops.
pub data Leg { source: Frozen<Phrase>, beats: List<Beat>, copies: Size, way: List<Territory> }

// There are two legs if the syllables began at different times, and the older comes first.
// `journey` is that of the bird who learned the phrase.
pub fn legs_of(phrase: Frozen<Phrase>, journey: [Territory]) -> List<Leg> {
  (first, second) = (source_of(phrase, 0), source_of(phrase, 1))
  onward = way_from(phrase.learning.place, journey)
  if first.learning == second.learning { return [leg_between(first, phrase, [0, 1], onward)] }

  (older, newer): (Beat, Beat) = if first.learning.day < second.learning.day {
    (0, 1)
  } else {
    (1, 0)
  }

  sources = [first, second]
  [
    leg_between(sources[older], sources[newer], [older], []),
    leg_between(sources[newer], phrase, [newer], onward),
  ]
}

fn leg_between(
  source: Frozen<Phrase>,
  end: Frozen<Phrase>,
  beats: [Beat],
  onward: [Territory],
) -> Leg {
  var backward = onward.reversed(), copies = 0, current = end
  while current.learning != source.learning and current.model is some(model) {
    backward.append(current.way.reversed())
    copies += 1
    current = model
  }

  Leg { source, beats, copies, way: without_loops(backward.reversed()) }
}

// `singers` are the territories where the same phrase is sung today, and `branches` are the ways by
// which it reached them.
pub data Trail {
  part: Part,
  phrase: Frozen<Phrase>,
  legs: List<Leg>,
  singers: Set<Territory>,
  branches: List<List<Territory>>,
}

pub fn Trail.of(phrase: Frozen<Phrase>, part: Part, journey: [Territory], flock: Flock) -> Trail {
  singers = territories.all()
    .filter(territory => flock.owners[territory].song.phrase(part).syllables == phrase.syllables)
  branches = singers.filter_map(territory => {
    owner = flock.owners[territory]
    legs_of(owner.song.phrase(part), owner.journey).last()?.way
  })

  Trail { part, phrase, legs: legs_of(phrase, journey), singers: Set.of(singers), branches }
}
